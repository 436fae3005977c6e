import cli
import io
import system
import terminal
import ./life
import ./packet
import ./plant
import ./rhythm
import ./score
import ./smiths

// An old smith and her apprentice trade hammer rhythms that grow into iron flowers.
data Options {
  rhythm: List<Text>,  // the first rhythm: O is heavy, o is light and . is a rest
}

Options is cli.Cli { rhythm as "RHYTHM" }

fn main() -> u8 {
  options = cli.read<Options>("anvil") catch e { return cli.report(e) }
  first = if options.rhythm.is_empty() {
    rhythm.heirloom()
  } else {
    rhythm.parse(options.rhythm.join(" ")) catch e {
      return io.report(2, "anvil: {system.unquoted_line(e.message())}")
    }
  }

  for each_packet in packet.packets(life.lifetime(first)) {
    var picture = each_packet.blank()
    chapter = each_packet.spring.chapter
    smiths.draw(edit picture, each_packet.floor(), chapter, none, [:calm, :calm])
    grown = plant.grow(each_packet.spring.saved())
    grown.draw(edit picture, each_packet.root(), grown.tempered())
    grown.flower.draw(edit picture, each_packet.root().moved(0, -grown.top))
    drill = each_packet.drill
    drill.draw(
      edit picture,
      each_packet.drill_corner(),
      score.Player.all.map(player => smiths.name(chapter, player)),
      drill.beats.size,
    )
    for line in picture.lines(terminal.palette(:output)) { Console.print(line) }
  }

  0
}
