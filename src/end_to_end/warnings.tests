// The warnings about a window that's too narrow or too short.
import tasks
import server/scenarios
import ../life
import ../main { with_tool }
import ../rhythm
import ../samples { TinyPhrase }
import ./pipe { piped_frames }
import ./tty { Tty }

test "a window that's too narrow is pointed out" with scenarios {
  with_tool(() => {
    tty = Tty("--packets", columns: 60)
    tty.enter("")
    expect tty.program.wait_for_exit(3.5s) is none and tty.program.wait_for_exit(1s) == 0
    expect tty.output().contains("widen this window")
  })
}

fn expect_warning_readable(arguments: Str, columns: Int, rows: Int) {
  tty = Tty(arguments, columns, rows)
  tty.enter("")
  _ = tasks.sleep(2s)

  // The warning may have wrapped anywhere.
  seen = tty.screen().in_view().words().list().join("")
  expect seen.contains("apacketis79columnswide,sowidenthiswindow")
  tty.program.signal(:kill)
}

test "the warning of a narrow window can still be read two seconds later" with scenarios {
  with_tool(() => expect_warning_readable("", 70, 24))
}

test "the warning of a narrow window can be read at many sizes, however the packets are played"
    with scenarios {
  with_tool(() => {
    arguments = each("", "--packets", "--scroll", "--tempo 6000")
    expect_warning_readable(arguments, each(20, 40, 78), each(8, 24, 60))
  })
}

fn too_short(rows: Int) -> Text {
  "anvil: these packets need {rows} rows to play in place, so make this window taller\n"
}

// Fails unless just this is said, and the first frame comes four seconds later. If nothing is to be
// said, it has to come at once.
fn expect_warned(tty: Tty, warnings: Str) {
  _ = tasks.sleep(100ms)
  if warnings != "" {
    _ = tasks.sleep(3.8s)
    expect tty.output().replace("\r\n", "\n") == warnings
    _ = tasks.sleep(200ms)
  }

  expect tty.frames_printed() > 0
  expect tty.output().count("anvil: ") == warnings.count("anvil: ")
}

test "a window that's too short is pointed out once, and then every frame scrolls" with scenarios {
  with_tool(() => {
    tty = Tty("{each("", "--compact")} X..X..X...X.X...")
    expect_warned(tty, too_short(25))
    tty.finish()
    expect tty.frames_printed() == 1042 and tty.output().count("anvil: ") == 1
    expect not tty.has_moved_cursor()
  })
}

test "a short window is told the span's tallest packet, but only where that could play in place"
    with scenarios {
  with_tool(() => {
    too_narrow = "anvil: a packet is 79 columns wide, so widen this window\n"
    (arguments, columns, rows, warnings) = each(
      ("X..X..X...X.X...", 80, 25, ""),
      ("--springs 1-301 OooO.Oo.O", 80, 24, too_short(37)),
      ("--springs 1-113 OooO.Oo.O", 80, 24, ""),
      ("--compact OooO.Oo.O", 80, 22, too_short(23)),
      ("--compact OooO.Oo.O", 80, 23, ""),
      ("--compact --scroll OooO.Oo.O", 80, 22, ""),
      ("--compact --packets OooO.Oo.O", 80, 22, ""),
      ("NO_COLOR=1 O", 80, 22, too_short(24)),
      ("TERM=dumb O", 80, 22, ""),
      ("TERM=dumb --color O", 80, 22, ""),
      ("O", 78, 23, too_narrow + too_short(24)),
      ("--scroll O", 78, 23, too_narrow),
    )
    tty = Tty(arguments, columns, rows)
    expect_warned(tty, warnings)
    tty.program.signal(:kill)
  })
}

test "a pipe gets no warning and no wait, even from a short window" with scenarios {
  with_tool(() => {
    tty = Tty("--color X..X..X...X.X...", pipes_output: true)
    expect tty.program.wait_for_exit(1s) == 0 and tty.output() == ""
  })
}

type Spare = Int where -3 <= it <= 2

test "no spring scrolls for want of rows without a warning, and the rows that it asks for will do" (
  first: TinyPhrase,
  from: life.Date,
  spare_rows: Spare,
  is_compact: Bool,
) with scenarios {
  with_tool(() => {
    springs = "{from.year()}-{min(from.year() + 2, 301)}"
    options = if is_compact { "--compact" } else { "" }
    arguments = "{options} --springs {springs} '{rhythm.written(first)}'"
    heights = piped_frames("--packets {arguments}").map(packet => packet.lines().size)
    needed = 1 + (heights.max() else panic("no packet"))

    tty = Tty(arguments, rows: needed + spare_rows)
    expect_warned(tty, if spare_rows < 0 { too_short(needed) } else { "" })
    tty.finish()

    // The springs that fit still play in place.
    sent = tty.output()
    expect heights.all(height => sent.contains("\u{1b}[{height}F") == (height < tty.rows))
    expect sent.count("anvil: ") == if spare_rows < 0 { 1 } else { 0 }
  })
}
