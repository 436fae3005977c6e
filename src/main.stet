import cli
import io
import system
import terminal
import ./film
import ./life
import ./packet
import ./rhythm

// An old smith and her apprentice trade hammer rhythms that grow into iron flowers.
data Options {
  rhythm: List<Text>,  // the first rhythm: O is heavy, o is light and . is a rest
}

Options is cli.Cli { rhythm as "RHYTHM" }

fn main() -> u8 {
  options = cli.read<Options>("anvil") catch e { return cli.report(e) }
  first = if options.rhythm.is_empty() {
    rhythm.heirloom()
  } else {
    rhythm.parse(options.rhythm.join(" ")) catch e {
      return io.report(2, "anvil: {system.unquoted_line(e.message())}")
    }
  }

  palette = terminal.palette(:output)
  for shown in packet.packets(life.lifetime(first)) {
    for frame in film.frames(shown) {
      for line in film.draw(shown, frame).lines(palette) { Console.print(line) }
    }
  }

  0
}
