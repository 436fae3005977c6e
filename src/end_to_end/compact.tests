// Leaving out the strip under the title with --compact.
import server/scenarios { CommandResult, run_command }
import ../main { with_tool }
import ../rhythm { Phrase }
import ../viewer
import ./pipe { album_of, finished_sheet }
import ./tty { Tty }

// Takes the line under each top border out of what was printed.
fn without_strips(printed: Str) -> Text {
  var kept = ""
  for frame in viewer.frames(printed) {
    for row, line in frame.lines() {
      if row != 1 { kept.add("{line}\n") }
    }
  }

  kept
}

test "--compact leaves out the strip and nothing else, with any other option" with scenarios {
  with_tool(() => {
    (arguments, input) = each(
      ("--compact --packets 'O o o O . O o . O'", ""),
      ("--packets --springs 32 --compact", "\n"),
      ("--compact --scroll --springs 2 O", ""),
      ("--springs 24-31 --compact --packets", "o o O .\n"),
      ("--packets --color --springs 1 --compact -xX", ""),
      ("--color --tempo 60 --springs 1 --compact -- X x", ""),
    )
    full = run_command(arguments.replace("--compact", ""), input: input)
    expect full.exit_code == 0
    expect run_command(arguments, input: input)
      == CommandResult { stdout: without_strips(full.stdout), stderr: full.stderr }
  })
}

test "--compact keeps the strip all through a spring whose flower reaches it" with scenarios {
  with_tool(() => {
    arguments = each("--springs 1-4 OOOOOOOO", "--packets OOOOOOOO", "--springs 114 OooO.Oo.O")
    expect run_command("--compact {arguments}")
      == CommandResult { stdout: run_command(arguments).stdout }
  })
}

test "all down a line, --compact takes every empty strip, and never a petal" (first: Phrase)
    with scenarios {
  with_tool(() => {
    marks = rhythm.written(first)
    var expected = ""
    for sheet in viewer.sheets(run_command("--packets --springs 1-301", input: marks).stdout) {
      for row in 0..sheet.rows.size {
        if row == 1 and sheet.text(row, 2, 77).is_blank() { continue }
        expected.add("{sheet.text(row, 0, 79)}\n")
      }
    }

    expect run_command("--compact --packets --springs 1-301", input: marks).stdout == expected
  })
}

test "--compact is in the help, takes no value, and doesn't excuse a bad span" with scenarios {
  with_tool(() => {
    expect run_command("--help").stdout
      .contains("--compact       leave out the row under the title")
    expect run_command("--compact=yes O") == CommandResult {
      exit_code: 2,
      stderr: "anvil: --compact doesn't take a value (see --help)\n",
    }

    refusal = "anvil: --springs has no packet in it: the nearest springs with one are 4 and 9\n"
    expect run_command("--compact --springs 5-8") == CommandResult { exit_code: 2, stderr: refusal }
  })
}

test "with --compact, the smith's own life plays in place in 23 rows" with scenarios {
  with_tool(() => {
    tty = Tty("--compact", rows: 23)
    tty.enter("O o o O . O o . O")
    left = tty.left_behind()
    expect left.lines().size == 264 and left == without_strips(album_of("1-31"))
  })
}

test "the smith's own life scrolls in 22 rows, and in 23 with --scroll or without --compact"
    with scenarios {
  with_tool(() => {
    (options, rows, height) =
      each(("--compact", 22, 22), ("--compact --scroll", 23, 22), ("", 23, 23))
    tty = Tty(options, rows: rows)
    tty.enter("O o o O . O o . O")
    left = tty.left_behind()
    expect viewer.sheets(left).map(sheet => sheet.rows.size) == List.filled(700, height)
    expect left == run_command("{options} OooO.Oo.O").stdout
  })
}

test "a spring that keeps its strip needs a row more of the window than one that loses it"
    with scenarios {
  with_tool(() => {
    // Both packets have 30 rows in full, and only the later one's flower reaches the strip.
    expect [182, 183].map(year => finished_sheet(year).rows.size) == [30, 30]
    (rows, earlier, later) =
      each((29, "", ""), (30, "--packets", ""), (31, "--packets", "--packets"))
    expected = without_strips(run_command("{earlier} --springs 182 OooO.Oo.O").stdout)
      + run_command("{later} --springs 183 OooO.Oo.O").stdout

    tty = Tty("--compact --springs 182-183", rows: rows)
    tty.enter("OooO.Oo.O")
    expect tty.left_behind() == expected
  })
}

// How many frames are printed in each quarter of a beat, until the program ends.
fn pace(options: Str) -> List<Int> {
  Tty("{options} --tempo 60 --springs 1-2 O.").poll(250ms).map(sent => viewer.frames(sent).size)
}

test "--compact changes no frame's timing" with scenarios {
  with_tool(() => { expect pace("--compact") == pace("") })
}
