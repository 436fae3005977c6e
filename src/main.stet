import cli
import io
import system
import ./packet
import ./projector
import ./rhythm
import ./settings { Settings }
import ./span { Span }
import ./timing
import ./warnings

// An old smith and her apprentice trade hammer rhythms that grow into iron flowers.
data Options {
  rhythm: List<Text>,               // the first rhythm: O is heavy, o is light and . is a rest
  springs: Span = span.first_life,  // the springs to play, from 1 to 301, as in 24 or 5-61
  tempo: timing.Tempo = 150,        // beats a minute
  packets: Bool,                    // print only each spring's finished packet
  scroll: Bool,                     // print each frame below the last, and never move the cursor
  compact: Bool,                    // leave out the row under the title, unless a flower needs it
  color: Bool,                      // use color even in a pipe
}

Options is cli.Cli { rhythm as "RHYTHM", springs as "--springs SPAN" }

// A rest may be written as a dash, which would be taken for the start of an option, so the rhythm's
// dashes are turned into dots. A `--` ahead of the rhythm still ends the options.
fn read_options() -> Options {
  given = Env.args().map(word => "{word}")
  first = given.find_where(word => rhythm.is_notation(word))
  words = List.filled_by(given.size, at => {
    word = given[at]
    ends_options = word == "--" and at == first
    if rhythm.is_notation(word) and not ends_options { word.replace("-", ".") } else { word }
  })

  cli.parse<Options>("anvil", words.map(word => word[..]))
}

const invitation = """
  SEEDS FROM THE ANVIL

    O  a heavy stroke lengthens the stem
    o  a light stroke opens a leaf
    .  a rest curls into a tendril

  Type the first rhythm, or press Enter for the smith's own: {rhythm.written(rhythm.heirloom())}
  """

// The dialog goes to standard error, so that the output holds only packets.
fn first_rhythm(arguments: [Text]) -> rhythm.Phrase {
  if not arguments.is_empty() { return rhythm.parse(arguments.join(" ")) }

  io.print_error(invitation)
  var input = io.stdin()
  loop {
    start = input.position()
    line = input.read_line() else return rhythm.heirloom()
    has_line_ending = input.position() - start > line.size
    if not has_line_ending and Terminal.is_terminal(:input) { end_typed_line() }

    typed = line.utf8_lossy()
    if typed.is_blank() { return rhythm.heirloom() }
    phrase = rhythm.parse(typed) catch reason {
      // A person can try again, but a script should hear that its rhythm wasn't played.
      if not Terminal.is_terminal(:input) { fail reason }
      io.print_error("Try again: {reason.message()}.")
      continue
    }

    return phrase
  }
}

// Ctrl-D, unlike Enter, leaves the cursor after what was typed.
fn end_typed_line() {
  if Terminal.is_terminal(:error) {
    io.print_error("")
  } else if Terminal.is_terminal(:output) {
    Console.print("")
  }
}

fn refuse(message: Str) -> u8 { io.report(2, "anvil: {system.unquoted_line(message)}") }

fn main() -> u8 {
  options = read_options() catch e {
    if "{e.name}" == "--springs" { return refuse(span.Refusal.malformed.message()) }
    return cli.report(e)
  }

  if options.springs.gap() is some(gap) { return refuse(span.Refusal.no_packet(gap).message()) }

  first = first_rhythm(options.rhythm) catch e {
    return match e {
      rhythm.Unplayable(reason) => refuse(reason.message())
      io.Error(reason) => io.report(2, "anvil: {reason}")
    }
  }

  settings = Settings {
    tempo: options.tempo,
    skips_animation: options.packets,
    scrolls: options.scroll,
    is_compact: options.compact,
    forces_color: options.color,
  }

  album = packet.packets(options.springs.springs(first))
  warnings.give(album, settings)
  if settings.skips_animation {
    for shown in album { projector.print_finished(shown, settings) }
  } else {
    projector.play_all(album, settings)
  }

  0
}
