// When a frame is printed over the last, and when it scrolls.
import tasks
import server/scenarios { run_command }
import ../main { with_tool }
import ../viewer
import ./tty { Tty }

test "on a terminal the packet stays in place, and the blows keep time" with scenarios {
  with_tool(() => {
    tty = Tty("--tempo 60 Oo.O")
    _ = tasks.sleep(8.75s)  // This is the opening, one lift, and half of the landing.
    for sound in ["CLANG", "tink", "(rest)", "CLANG"] {
      seen = tty.screen().in_view()
      expect seen.starts_with("╔") and viewer.frames(seen).size == 1
      expect seen.contains(sound)
      _ = tasks.sleep(1s)
    }

    expect tty.output().contains("\u{1b}[23F")
    tty.program.signal(:kill)
  })
}

test "a later spring is printed over in place, and leaves its finished packet" with scenarios {
  with_tool(() => {
    tty = Tty("--springs 55-61", rows: 40)
    tty.enter("O")
    expect tty.left_behind() == run_command("--packets --springs 55-61 O").stdout
  })
}

test "frames scroll when that's asked for, or the packet doesn't fit the window" with scenarios {
  with_tool(() => {
    (arguments, warning_time) = each(("--scroll Oo", 0s), ("OoOoOoOoOoOo", 4s))
    tty = Tty(arguments)
    _ = tasks.sleep(warning_time + 5s)
    expect tty.frames_printed() > 5 and not tty.has_moved_cursor()
    tty.program.signal(:kill)
  })
}

test "a frame is printed over the last just when the window has room for it" with scenarios {
  with_tool(() => {
    // This rhythm's packets are 23 lines tall at first, and 25 later.
    marks = "OOOOOOOOoo"
    (columns, rows) = each((78, 40), (79, 40), (80, 22), (80, 23), (79, 24), (80, 25), (80, 26))
    sheets = viewer.sheets(run_command(marks).stdout)
    expect Set.of(sheets.map(sheet => sheet.rows.size)) == Set.of([23, 25])

    var expected = ""
    for at, sheet in sheets {
      is_finished = sheets.get(at + 1)?.year() != sheet.year()
      if is_finished or columns < 79 or rows <= sheet.rows.size {
        for row in 0..sheet.rows.size { expected.add("{sheet.text(row, 0, 79)}\n") }
      }
    }

    tty = Tty("", columns, rows)
    tty.enter(marks)
    expect tty.left_behind() == expected
    expect tty.output().contains("widen this window") == (columns < 79)
  })
}

test "a terminal with no color is still printed over, and a dumb one isn't" with scenarios {
  with_tool(() => {
    colorless = Tty("NO_COLOR=1", rows: 40)
    colorless.enter("O")
    expect colorless.left_behind() == run_command("--packets O").stdout

    dumb = Tty(each("TERM=dumb", "TERM=dumb --color"), rows: 40)
    dumb.enter("O")
    expect dumb.left_behind() == run_command("O").stdout
  })
}

test "the window is measured again for every frame" with scenarios {
  with_tool(() => {
    var tty = Tty("--tempo 60 Oo.Oo.")
    _ = tasks.sleep(8.25s)  // This is the opening, and half of the first lift.
    for (columns, rows, moves) in [(80, 24, 2), (78, 24, 0), (79, 24, 2), (79, 23, 0)] {
      tty.resize(columns, rows)
      seen = tty.output().size
      _ = tasks.sleep(1s)
      beat = tty.output()[seen..]
      expect viewer.frames(beat).size == 2 and beat.count("\u{1b}[23F") == moves
    }

    tty.program.signal(:kill)
  })
}
