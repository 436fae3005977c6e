import cli
import io
import system
import terminal
import ./canvas
import ./life
import ./plant
import ./rhythm

// An old smith and her apprentice trade hammer rhythms that grow into iron flowers.
data Options {
  rhythm: List<Text>,  // the first rhythm: O is heavy, o is light and . is a rest
}

Options is cli.Cli { rhythm as "RHYTHM" }

fn main() -> u8 {
  options = cli.read<Options>("anvil") catch e { return cli.report(e) }
  first = if options.rhythm.is_empty() {
    rhythm.heirloom()
  } else {
    rhythm.parse(options.rhythm.join(" ")) catch e {
      return io.report(2, "anvil: {system.unquoted_line(e.message())}")
    }
  }

  for spring in life.lifetime(first) {
    Console.print("Spring {spring.chapter.year}")
    print_plant(spring.saved())
  }

  0
}

fn print_plant(phrase: rhythm.Phrase) {
  grown = plant.grow(phrase)
  var picture = canvas.Canvas(2 * plant.spread + 1, grown.height())
  root = canvas.Point { x: plant.spread, y: grown.height() - 1 }
  grown.draw(edit picture, root, grown.tempered())
  grown.flower.draw(edit picture, root.moved(0, -grown.top))
  for line in picture.lines(terminal.palette(:output)) { Console.print(line) }
  Console.print(rhythm.written(phrase))
}
