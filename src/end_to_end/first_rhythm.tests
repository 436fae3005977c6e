// Giving the first rhythm: as arguments, from a pipe or at the prompt.
import server/scenarios { CommandResult, becomes_true, run_command }
import ../main { with_tool }
import ./tty { Tty }

test "the first rhythm may be given as arguments" with scenarios {
  with_tool(() => {
    expect run_command("--packets Xx .X").stdout.contains("Maud O o . O ")
  })
}

test "a dash in a rhythm is a rest, and not the start of an option" with scenarios {
  with_tool(() => {
    expect run_command("--packets X -- x").stdout.contains("Maud O . . o ")
    expect run_command("--packets -xX").stdout.contains("Maud . o O ")
  })
}

test "a -- ahead of the rhythm only ends the options, and dots or quotes begin with two rests"
    with scenarios {
  with_tool(() => {
    expect run_command("--packets -- X x") == run_command("--packets Oo")

    rested = run_command("--packets {each(".. X x", "'-- X x'")}")
    expect rested.exit_code == 0 and rested.stdout.contains("Maud . . O o ")
  })
}

// The pieces that a rhythm may be written in.
table Scrap | marks: Str {
  heavy     | "O"
  light     | "x"
  dot       | "."
  dash      | "-"
  dashes    | "--"
  mistake   | "v"
  bar       | "|"
  gap       | " "
}

type Scraps = List<Scrap> where it.size <= 8

test "a rhythm grows the same packets from arguments as from the prompt" (
  before: Scraps,
  after: Scraps,
  is_option_last: Bool,
) with scenarios {
  with_tool(() => {
    marks =
      before.map(scrap => scrap.marks).join("") + "X" + after.map(scrap => scrap.marks).join("")
    typed = run_command("--packets", input: marks)
    expect typed.exit_code == 0
    album = CommandResult { stdout: typed.stdout }

    words = marks.words().map(word => "'{word}'").join(" ")
    expect run_command("--packets -- {words}") == album
    expect run_command("--packets '{marks}'") == album

    // As for any command, a `--` ahead of the operands only ends the options.
    if marks.words().first() != "--" {
      expect run_command(if is_option_last { "{words} --packets" } else { "--packets {words}" })
        == album
    }
  })
}

test "the first rhythm is read as a line, and a blank one or none means the smith's"
    with scenarios {
  with_tool(() => {
    typed = run_command("--packets", input: "X x . X\r\n")
    expect typed.exit_code == 0 and typed.stdout == run_command("--packets Oo.O").stdout
    expect typed.stderr.ends_with("the smith's own: O o o O . O o . O\n")

    hers = run_command("--packets OooO.Oo.O").stdout
    for input in ["", "\n", "  \n"] { expect run_command("--packets", input: input).stdout == hers }
  })
}

test "a rhythm that can't be played is refused" with scenarios {
  with_tool(() => {
    hint = "write O for heavy, o for light and . for a rest\n"
    expect run_command("Oz")
      == CommandResult { exit_code: 2, stderr: "anvil: 'z' isn't a stroke: {hint}" }
    expect run_command("...")
      == CommandResult { exit_code: 2, stderr: "anvil: a rhythm needs at least one blow: {hint}" }
  })
}

test "a zero isn't a heavy stroke, and bars of rests have no blow" with scenarios {
  with_tool(() => {
    zero = run_command("'o o 0 .'")
    expect zero.exit_code == 2 and zero.stdout == "" and zero.stderr.contains("'0' isn't a stroke")

    rests = run_command("", input: ". . | . .\n")
    expect rests.exit_code == 2 and rests.stdout == "" and rests.stderr.contains("one blow")
  })
}

test "a piped line that isn't a rhythm is refused" with scenarios {
  with_tool(() => {
    for input in [copy "Oz\nO\n".bytes, [0xff, 0x0a]] {
      refused = run_command("", input: input)
      expect refused.exit_code == 2 and refused.stdout == ""
      expect refused.stderr.contains("isn't a stroke")
    }
  })
}

test "a person who mistypes is asked again" with scenarios {
  with_tool(() => {
    tty = Tty("--packets")
    tty.enter("boom")
    expect becomes_true(1s, () => tty.output().contains("Try again: 'b' isn't a stroke"))
    tty.enter("OO.")
    expect tty.program.wait_for_exit(1s) == 0
    expect tty.output().contains("SPRING 31")
  })
}
