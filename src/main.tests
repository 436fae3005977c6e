// These tests run the real main on a simulated machine.
import sim
import tasks
import server/scenarios { CommandResult, run_command, start_command }
import ./end_to_end/pipe { piped_frames }
import ./end_to_end/tty { Screen, Tty }
import ./film
import ./life
import ./rhythm { Phrase }
import ./samples { TinyPhrase, springs_in_first_life }
import ./score
import ./story
import ./viewer { Sheet }

pub fn with_tool(scene: fn()) { scenarios.run(main, autostart: false, scene) }

test "help is still given, and a mistyped option is still called one" with scenarios {
  with_tool(() => {
    help = run_command(each("--help", "-h", "X -- x --help"))
    expect help.exit_code == 0 and help.stdout.starts_with("usage: anvil ")

    refusal = "anvil: unknown option --pakets. Did you mean --packets? (see --help)\n"
    expect run_command("X --pakets") == CommandResult { exit_code: 2, stderr: refusal }
  })
}

const usage = """
  usage: anvil [options] [RHYTHM...]
  An old smith and her apprentice trade hammer rhythms that grow into iron flowers.
    RHYTHM          the first rhythm: O is heavy, o is light and . is a rest
    --springs SPAN  the springs to play, from 1 to 301, as in 24 or 5-61 (1-31 by default)
    --tempo N       beats a minute (150 by default)
    --packets       print only each spring's finished packet
    --scroll        print each frame below the last, and never move the cursor
    --compact       leave out the row under the title, unless a flower needs it
    --color         use color even in a pipe
    -h, --help
  """

test "the help lists every option" with scenarios {
  with_tool(() => {
    expect run_command("--help") == CommandResult { stdout: "{usage}\n" }
  })
}

test "a tempo of 0 is refused" with scenarios {
  with_tool(() => {
    refusal = "anvil: --tempo: has to be at least 1 (see --help)\n"
    expect run_command("--tempo 0 O") == CommandResult { exit_code: 2, stderr: refusal }
  })
}

// Looks at the window once in every quarter of a beat, until the program ends.
fn watch(rhythm_marks: Str, tempo: Int) -> List<Sheet> {
  var screen = Screen(), seen = List<Sheet>()
  for sent in Tty("--tempo {tempo} {rhythm_marks}").poll(15s / tempo) {
    screen.push(sent)
    seen += viewer.sheets(screen.in_view().trim_end())
  }

  seen
}

test "all through a life, blows, rests, fumbles and fills each land one beat after the last"
    with scenarios {
  with_tool(() => {
    // The simulator would charge 2 ms for each look at the signals, which adds up over a life.
    sim.set_max_delay(0ms)
    springs = watch(".Oo", 75).chunks_by(sheet => sheet.year()).list()
    expect springs.size == 12
    for count, spring in life.line(rhythm.parse(".Oo"))[..springs_in_first_life] {
      landings = springs[count].map(sheet => sheet.landings())
      var starts = List<Int>()
      for at in 1..landings.size {
        if landings[at - 1].is_empty() and not landings[at].is_empty() { starts.push(at) }
      }

      beats = score.of(spring)
      expect starts.size == beats.size
      for at, beat in beats {
        landed = [viewer.Played { player: beat.player, stroke: beat.stroke }][..]
        expect landings[starts[at]..starts[at] + 3] == [landed, landed, []]
        if at == 0 { continue }

        // A pause between passes is whole beats, so that the pulse carries over it. But the answer
        // isn't lifted until six beats after a missed blow, and it lands half a beat later.
        quarters = starts[at] - starts[at - 1]
        missed =
          beats.find_where(earlier => earlier.pass == :call and earlier.player == :apprentice)
        if beat.pass == beats[at - 1].pass {
          expect quarters == 4
        } else if beat.pass == :answer and missed is some(first) {
          expect starts[at] == max(starts[at - 1] + 8, starts[first] + 26)
        } else {
          expect quarters is 8 | 28
        }
      }
    }
  })
}

test "the smith's own life takes about four and a half minutes" with scenarios {
  with_tool(() => {
    tty = Tty("OooO.Oo.O")
    expect tty.program.wait_for_exit(255s) is none
    expect tty.program.wait_for_exit(30s) == 0
  })
}

test "a pipe isn't kept waiting" with scenarios {
  with_tool(() => { expect start_command("--tempo 1 O").wait_for_exit(1s) == 0 })
}

test "a window that's too narrow is pointed out" with scenarios {
  with_tool(() => {
    tty = Tty("--packets", columns: 60)
    tty.enter("")
    expect tty.program.wait_for_exit(3.5s) is none and tty.program.wait_for_exit(1s) == 0
    expect tty.output().contains("widen this window")
  })
}

fn expect_warning_readable(arguments: Str, columns: Int, rows: Int) {
  tty = Tty(arguments, columns, rows)
  tty.enter("")
  _ = tasks.sleep(2s)

  // The warning may have wrapped anywhere.
  seen = tty.screen().in_view().words().list().join("")
  expect seen.contains("apacketis79columnswide,sowidenthiswindow")
  tty.program.signal(:kill)
}

test "that warning can still be read two seconds later" with scenarios {
  with_tool(() => expect_warning_readable("", 70, 24))
}

test "it can be read in narrow windows of many sizes, however the packets are played"
    with scenarios {
  with_tool(() => {
    arguments = each("", "--packets", "--scroll", "--tempo 6000")
    expect_warning_readable(arguments, each(20, 40, 78), each(8, 24, 60))
  })
}

fn too_short(rows: Int) -> Text {
  "anvil: these packets need {rows} rows to play in place, so make this window taller\n"
}

// Fails unless just this is said, and the first frame comes four seconds later. If nothing is to be
// said, it has to come at once.
fn expect_warned(tty: Tty, warnings: Str) {
  _ = tasks.sleep(100ms)
  if warnings != "" {
    _ = tasks.sleep(3.8s)
    expect tty.output().replace("\r\n", "\n") == warnings
    _ = tasks.sleep(200ms)
  }

  expect tty.frames_printed() > 0
  expect tty.output().count("anvil: ") == warnings.count("anvil: ")
}

test "a window that's too short is pointed out once, and then every frame scrolls" with scenarios {
  with_tool(() => {
    tty = Tty("{each("", "--compact")} X..X..X...X.X...")
    expect_warned(tty, too_short(25))
    tty.finish()
    expect tty.frames_printed() == 1042 and tty.output().count("anvil: ") == 1
    expect not tty.has_moved_cursor()
  })
}

test "the warning gives the span's tallest packet, and only comes where that could play in place"
    with scenarios {
  with_tool(() => {
    too_narrow = "anvil: a packet is 79 columns wide, so widen this window\n"
    (arguments, columns, rows, warnings) = each(
      ("X..X..X...X.X...", 80, 25, ""),
      ("--springs 1-301 OooO.Oo.O", 80, 24, too_short(37)),
      ("--springs 1-113 OooO.Oo.O", 80, 24, ""),
      ("--compact OooO.Oo.O", 80, 22, too_short(23)),
      ("--compact OooO.Oo.O", 80, 23, ""),
      ("--compact --scroll OooO.Oo.O", 80, 22, ""),
      ("--compact --packets OooO.Oo.O", 80, 22, ""),
      ("NO_COLOR=1 O", 80, 22, too_short(24)),
      ("TERM=dumb O", 80, 22, ""),
      ("TERM=dumb --color O", 80, 22, ""),
      ("O", 78, 23, too_narrow + too_short(24)),
      ("--scroll O", 78, 23, too_narrow),
    )
    tty = Tty(arguments, columns, rows)
    expect_warned(tty, warnings)
    tty.program.signal(:kill)
  })
}

test "a pipe gets no such warning and no wait, even from a short window" with scenarios {
  with_tool(() => {
    tty = Tty("--color X..X..X...X.X...", pipes_output: true)
    expect tty.program.wait_for_exit(1s) == 0 and tty.output() == ""
  })
}

type Spare = Int where -3 <= it <= 2

test "no spring scrolls for want of rows without a warning, and the rows that it asks for will do" (
  first: TinyPhrase,
  from: life.Date,
  spare_rows: Spare,
  is_compact: Bool,
) with scenarios {
  with_tool(() => {
    springs = "{from.year()}-{min(from.year() + 2, 301)}"
    options = if is_compact { "--compact" } else { "" }
    arguments = "{options} --springs {springs} '{rhythm.written(first)}'"
    heights = piped_frames("--packets {arguments}").map(packet => packet.lines().size)
    needed = 1 + (heights.max() else panic("no packet"))

    tty = Tty(arguments, rows: needed + spare_rows)
    expect_warned(tty, if spare_rows < 0 { too_short(needed) } else { "" })
    tty.finish()

    // The springs that fit still play in place.
    sent = tty.output()
    expect heights.all(height => sent.contains("\u{1b}[{height}F") == (height < tty.rows))
    expect sent.count("anvil: ") == if spare_rows < 0 { 1 } else { 0 }
  })
}

// A frame's caption, and the half beats that it stays on a terminal at the usual tempo.
data Held { caption: Text, half_beats: Int }

fn time_frames(arguments: Str) -> List<Held> {
  sim.set_max_delay(0ms)
  var held = viewer.sheets(run_command(arguments).stdout).map(sheet => {
    Held { caption: "{sheet.text(sheet.rows.size - 2, 2, 77).trim()}", half_beats: 0 }
  })

  var printed = 0
  for sent in Tty(arguments, rows: 200).poll(200ms) {
    printed += viewer.frames(sent).size
    held[printed - 1].half_beats += 1
  }

  held
}

test "the caption for her first missed beat stays for six beats, though it's the call's last"
    with scenarios {
  with_tool(() => {
    held = time_frames("--springs 17 .O..oo")
    expect held.size == 49

    told =
      held.filter(frame => frame.caption == "Her hammer hangs in the air. His is already there.")
    expect told.map(frame => frame.half_beats) == [1, 11]
  })
}

// The half beats of each frame, if the pause between the call and the answer has this many.
fn timetable(spring: life.Spring, pause: Int) -> List<Int> {
  film.frames(packet.packets([spring])[0]).map(frame => match frame {
    :opening => 16
    :playing(_, _) => 1
    :breathing => pause
    :pondering => 12
    :wilting => 10
    :blooming(_) => 2
    :finished => 30
  })
}

fn expect_time_to_read(first: Phrase, date: life.Date) {
  spring = life.line(first).first_where(spring => spring.date == date) else panic("no such spring")
  held = time_frames("--springs {date.year()} '{rhythm.written(first)}'")
  pause = held[1 + 2 * spring.call.size].half_beats
  expect held.map(frame => frame.half_beats) == timetable(spring, pause)

  // The pause is one beat, unless the caption for a missed blow needs more to last six.
  told = held.filter(frame => frame.caption == story.filling(date)).sum(frame => frame.half_beats)
  if score.of(spring)[..spring.call.size].any(beat => beat.player == :apprentice) {
    expect (pause == 2 and told >= 12) or (pause > 2 and told == 12)
  } else {
    expect pause == 2 and told == 0
  }
}

test "a missed blow's caption stays for six beats in any spring, and only the pause is lengthened" (
  first: TinyPhrase,
  date: life.Date,
) with scenarios {
  with_tool(() => expect_time_to_read(first, date))
}

test "so it does in the shortest rhythms, in every year when blows are missed" with scenarios {
  with_tool(() => {
    chapter: life.Chapter = each(:first_miss, :spectacles, :gift, :sitting_down, :last_together)
    expect_time_to_read(rhythm.parse(each("O", "..o", "o..")), life.Date { life: 1, chapter })
  })
}

test "the smith's own first twelve springs keep their pause of one beat" with scenarios {
  with_tool(() => {
    spring = life.line(rhythm.heirloom())[each(0..springs_in_first_life)]
    held = time_frames("--springs {spring.date.year()} OooO.Oo.O")
    expect held.map(frame => frame.half_beats) == timetable(spring, 2)
  })
}
