// These tests run the real main on a simulated machine.
import tasks
import extra/tui
import server/scenarios { CommandResult, HostProcess, becomes_true, run_command, start_command }
import ./score
import ./viewer { Sheet }

fn with_tool(scene: fn()) { scenarios.run(main, autostart: false, scene) }

test "the first rhythm may be given as arguments" with scenarios {
  with_tool(() => {
    expect run_command("--packets Xx .X").stdout.contains("Maud O o . O ")
  })
}

test "a rhythm that can't be played is refused" with scenarios {
  with_tool(() => {
    hint = "write O for heavy, o for light and . for a rest\n"
    expect run_command("Oz")
      == CommandResult { exit_code: 2, stderr: "anvil: 'z' isn't a stroke: {hint}" }
    expect run_command("...")
      == CommandResult { exit_code: 2, stderr: "anvil: a rhythm needs at least one blow: {hint}" }
  })
}

fn screen(show: HostProcess) -> Text {
  var pane = tui.Pane.new(80, 24, 0)
  _ = pane.push(show.terminal_output().bytes)
  pane.frame(0).text()
}

test "a pipe gets every frame as plain whole lines, and the same ones each time" with scenarios {
  with_tool(() => {
    printed = run_command("O").stdout
    expect printed.lines().all(line => line.char_count() == 79) and printed.ends_with("\n")
    expect not printed.contains("\u{1b}")
    expect printed.count("SPRING 1 ") == 16
    expect run_command("O") == CommandResult { stdout: printed }
  })
}

test "a whole life can be read from what's printed, in silence and without color" with scenarios {
  with_tool(() => {
    first = rhythm.parse(".oO.")
    springs = viewer.sheets(run_command(".oO.").stdout).chunks_by(sheet => sheet.year()).list()
    expect springs.filter_map(sheets => sheets[0].year())
      == [1, 2, 3, 4, 9, 10, 17, 18, 24, 25, 30, 31]

    var kept = 0
    for sheets in springs {
      year = sheets[0].year() else panic("no year")
      played = sheets.flat_map(sheet => sheet.landings())
      expect played == sheets[sheets.size - 1].seeds()

      // The call is whole, whoever plays it, and he only plays in it once she's old.
      call = played[..first.size + kept]
      expect call.map(beat => beat.stroke).filter(stroke => not stroke.is_odd) == first
      expect call.any(beat => beat.player == :apprentice) == (17 <= year <= 30)
      if year is 1 | 3 | 9 | 17 | 24 { kept += 1 }
    }
  })
}

test "--packets prints twelve finished packets, in color if that's asked for" with scenarios {
  with_tool(() => {
    plain = run_command("--packets O").stdout
    expect plain.lines().size == 12 * 23 and plain.count("╰╂╯") == 12
    expect run_command("--packets --color O").stdout.contains("\u{1b}[")
    expect run_command("--tempo 0 O").exit_code == 2
  })
}

test "on a terminal the packet stays in place, and the blows keep time" with scenarios {
  with_tool(() => {
    show = start_command("--tempo 60 Oo.O", has_terminal: true)
    _ = tasks.sleep(8.75s)  // This is the opening, one lift, and half of the landing.
    for sound in ["CLANG", "tink", "(rest)", "CLANG"] {
      seen = screen(show)
      expect seen.starts_with("╔") and seen.count("SEEDS FROM") == 1
      expect seen.contains(sound)
      _ = tasks.sleep(1s)
    }

    expect show.terminal_output().contains("\u{1b}[23F")
    show.signal(:kill)
  })
}

// Looks at the window once in every quarter of a beat, until the program ends.
fn watch(rhythm_marks: Str, tempo: Int) -> List<Sheet> {
  show = start_command("--tempo {tempo} {rhythm_marks}", has_terminal: true)
  quarter = 15s / tempo
  var pane = tui.Pane.new(80, 24, 0), bytes_read = 0, seen = List<Sheet>()
  _ = tasks.sleep(quarter / 2)
  while show.exit_code() is none {
    printed = show.terminal_output()
    _ = pane.push(printed.bytes[bytes_read..])
    bytes_read = printed.size
    seen += viewer.sheets(pane.frame(0).text().trim_end())
    _ = tasks.sleep(quarter)
  }

  expect show.exit_code() == 0
  seen
}

test "all through a life, blows, rests, fumbles and fills each land one beat after the last"
    with scenarios {
  with_tool(() => {
    springs = watch(".Oo", 75).chunks_by(sheet => sheet.year()).list()
    expect springs.size == 12
    for count, spring in life.lifetime(rhythm.parse(".Oo")) {
      landings = springs[count].map(sheet => sheet.landings())
      var starts = List<Int>()
      for at in 1..landings.size {
        if landings[at - 1].is_empty() and not landings[at].is_empty() { starts.push(at) }
      }

      beats = score.of(spring)
      expect starts.size == beats.size
      for at, beat in beats {
        landed = [viewer.Played { player: beat.player, stroke: beat.stroke }][..]
        expect landings[starts[at]..starts[at] + 3] == [landed, landed, []]
        if at == 0 { continue }

        // A pause between passes is whole beats, so that the pulse carries over it.
        quarters = starts[at] - starts[at - 1]
        expect if beat.pass == beats[at - 1].pass { quarters == 4 } else { quarters is 8 | 28 }
      }
    }
  })
}

test "a pipe isn't kept waiting" with scenarios {
  with_tool(() => { expect start_command("--tempo 1 O").wait_for_exit(1s) == 0 })
}

test "frames scroll when that's asked for, or the packet doesn't fit the window" with scenarios {
  with_tool(() => {
    show = start_command(each("--scroll Oo", "OoOoOoOoOoOo"), has_terminal: true)
    _ = tasks.sleep(5s)
    printed = show.terminal_output()
    expect printed.count("SEEDS FROM") > 5 and not printed.contains("F\u{1b}")
    show.signal(:kill)
  })
}

test "the first rhythm is read as a line, and a blank one or none means the smith's"
    with scenarios {
  with_tool(() => {
    typed = run_command("--packets", input: "X x . X\r\n")
    expect typed.exit_code == 0 and typed.stdout == run_command("--packets Oo.O").stdout
    expect typed.stderr.ends_with("the smith's own: O o o O . O o . O\n")

    hers = run_command("--packets OooO.Oo.O").stdout
    for input in ["", "\n", "  \n"] { expect run_command("--packets", input: input).stdout == hers }
  })
}

test "a piped line that isn't a rhythm is refused" with scenarios {
  with_tool(() => {
    for input in [copy "Oz\nO\n".bytes, [0xff, 0x0a]] {
      refused = run_command("", input: input)
      expect refused.exit_code == 2 and refused.stdout == ""
      expect refused.stderr.contains("isn't a stroke")
    }
  })
}

test "a person who mistypes is asked again" with scenarios {
  with_tool(() => {
    show = start_command("--packets", has_terminal: true)
    show.type_text("boom\n")
    expect becomes_true(1s, () => show.terminal_output().contains("Try again: 'b' isn't a stroke"))
    show.type_text("OO.\n")
    expect show.wait_for_exit(1s) == 0
    expect show.terminal_output().contains("SPRING 31")
  })
}

test "a window that's too narrow is pointed out" with scenarios {
  with_tool(() => {
    show = start_command("--packets", has_terminal: true)
    show.resize(60, 24)
    show.type_text("\n")
    expect show.wait_for_exit(1s) == 0
    expect show.terminal_output().contains("widen this window")
  })
}

const light_start_packets: [u8] = embed "golden/light_start.txt"
const long_rests_packets: [u8] = embed "golden/long_rests.txt"

test "finished packets are printed exactly as in golden/" with scenarios {
  with_tool(() => {
    given = run_command("--packets 'o o O .'")
    expect given.exit_code == 0 and given.stdout == light_start_packets.utf8_lossy()

    typed = run_command("--packets", input: "O...O...\n")
    expect typed.exit_code == 0 and typed.stdout == long_rests_packets.utf8_lossy()
  })
}

test "a zero isn't a heavy stroke, and bars of rests have no blow" with scenarios {
  with_tool(() => {
    zero = run_command("'o o 0 .'")
    expect zero.exit_code == 2 and zero.stdout == "" and zero.stderr.contains("'0' isn't a stroke")

    rests = run_command("", input: ". . | . .\n")
    expect rests.exit_code == 2 and rests.stdout == "" and rests.stderr.contains("one blow")
  })
}
