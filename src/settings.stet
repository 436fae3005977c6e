// How the packets are to be shown.
import ./timing { Tempo }

pub data Settings { tempo: Tempo, scrolls: Bool, is_compact: Bool, forces_color: Bool }
