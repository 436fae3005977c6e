import cli
import io
import system
import terminal
import ./canvas
import ./plant
import ./rhythm

// An old smith and her apprentice trade hammer rhythms that grow into iron flowers.
data Options {
  rhythm: List<Text>,  // the first rhythm: O is heavy, o is light and . is a rest
}

Options is cli.Cli { rhythm as "RHYTHM" }

fn main() -> u8 {
  options = cli.read<Options>("anvil") catch e { return cli.report(e) }
  first = if options.rhythm.is_empty() {
    rhythm.heirloom()
  } else {
    rhythm.parse(options.rhythm.join(" ")) catch e {
      return io.report(2, "anvil: {system.unquoted_line(e.message())}")
    }
  }

  grown = plant.grow(first)
  var picture = canvas.Canvas(2 * plant.spread + 1, grown.height())
  grown.draw(
    edit picture,
    canvas.Point { x: plant.spread, y: grown.height() - 1 },
    grown.tempered(),
  )
  grown.flower.draw(edit picture, canvas.Point {
    x: plant.spread,
    y: grown.height() - 1 - grown.top,
  })

  for line in picture.lines(terminal.palette(:output)) { Console.print(line) }
  Console.print(rhythm.written(first))
  0
}
