import cli
import io
import system
import ./life
import ./packet
import ./projector
import ./rhythm

// An old smith and her apprentice trade hammer rhythms that grow into iron flowers.
data Options {
  rhythm: List<Text>,            // the first rhythm: O is heavy, o is light and . is a rest
  tempo: projector.Tempo = 150,  // beats a minute
  packets: Bool,                 // print only each spring's finished packet
  scroll: Bool,                  // print each frame below the last, and never move the cursor
  color: Bool,                   // use color even in a pipe
}

Options is cli.Cli { rhythm as "RHYTHM" }

fn main() -> u8 {
  options = cli.read<Options>("anvil") catch e { return cli.report(e) }
  first = if options.rhythm.is_empty() {
    rhythm.heirloom()
  } else {
    rhythm.parse(options.rhythm.join(" ")) catch e {
      return io.report(2, "anvil: {system.unquoted_line(e.message())}")
    }
  }

  settings = projector.Settings {
    tempo: options.tempo,
    scrolls: options.scroll,
    forces_color: options.color,
  }

  for shown in packet.packets(life.lifetime(first)) {
    if options.packets {
      projector.print_finished(shown, settings)
    } else {
      projector.play(shown, settings)
    }
  }

  0
}
