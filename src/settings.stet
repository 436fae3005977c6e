// How the packets are to be shown.
import terminal
import ./timing { Tempo }

pub data Settings {
  tempo: Tempo,
  skips_animation: Bool,  // --packets
  scrolls: Bool,
  is_compact: Bool,
  forces_color: Bool,
}

// Whether frames are printed over each other, where they fit. A pipe or a dumb terminal is plain,
// and has no cursor to move.
pub fn Settings.plays_in_place(self) -> Bool {
  not @skips_animation and not @scrolls and terminal.palette(:output) != :plain
}
