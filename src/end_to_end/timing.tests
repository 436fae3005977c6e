// How long frames are held, on a simulated clock.
import sim
import server/scenarios { run_command, start_command }
import ../film
import ../life
import ../main { with_tool }
import ../packet
import ../rhythm { Phrase }
import ../samples { TinyPhrase, springs_in_first_life }
import ../score
import ../story
import ../viewer { Sheet }
import ./tty { Screen, Tty }

test "a pipe isn't kept waiting" with scenarios {
  with_tool(() => { expect start_command("--tempo 1 O").wait_for_exit(1s) == 0 })
}

test "the smith's own life takes about four and a half minutes" with scenarios {
  with_tool(() => {
    tty = Tty("OooO.Oo.O")
    expect tty.program.wait_for_exit(255s) is none
    expect tty.program.wait_for_exit(30s) == 0
  })
}

// Looks at the window once in every quarter of a beat, until the program ends.
fn watch(rhythm_marks: Str, tempo: Int) -> List<Sheet> {
  var screen = Screen(), seen = List<Sheet>()
  for sent in Tty("--tempo {tempo} {rhythm_marks}").poll(15s / tempo) {
    screen.push(sent)
    seen += viewer.sheets(screen.in_view().trim_end())
  }

  seen
}

test "all through a life, blows, rests, fumbles and fills each land one beat after the last"
    with scenarios {
  with_tool(() => {
    // The simulator would charge 2 ms for each look at the signals, which adds up over a life.
    sim.set_max_delay(0ms)
    springs = watch(".Oo", 75).chunks_by(sheet => sheet.year()).list()
    expect springs.size == 12
    for count, spring in life.line(rhythm.parse(".Oo"))[..springs_in_first_life] {
      landings = springs[count].map(sheet => sheet.landings())
      var starts = List<Int>()
      for at in 1..landings.size {
        if landings[at - 1].is_empty() and not landings[at].is_empty() { starts.push(at) }
      }

      beats = score.of(spring)
      expect starts.size == beats.size
      for at, beat in beats {
        landed = [viewer.Played { player: beat.player, stroke: beat.stroke }][..]
        expect landings[starts[at]..starts[at] + 3] == [landed, landed, []]
        if at == 0 { continue }

        // A pause between passes is whole beats, so that the pulse carries over it. But the answer
        // isn't lifted until six beats after a missed blow, and it lands half a beat later.
        quarters = starts[at] - starts[at - 1]
        missed =
          beats.find_where(earlier => earlier.pass == :call and earlier.player == :apprentice)
        if beat.pass == beats[at - 1].pass {
          expect quarters == 4
        } else if beat.pass == :answer and missed is some(first) {
          expect starts[at] == max(starts[at - 1] + 8, starts[first] + 26)
        } else {
          expect quarters is 8 | 28
        }
      }
    }
  })
}

// A frame's caption, and the half beats that it stays on a terminal at the usual tempo.
data Held { caption: Text, half_beats: Int }

fn time_frames(arguments: Str) -> List<Held> {
  sim.set_max_delay(0ms)
  var held = viewer.sheets(run_command(arguments).stdout).map(sheet => {
    Held { caption: "{sheet.text(sheet.rows.size - 2, 2, 77).trim()}", half_beats: 0 }
  })

  var printed = 0
  for sent in Tty(arguments, rows: 200).poll(200ms) {
    printed += viewer.frames(sent).size
    held[printed - 1].half_beats += 1
  }

  held
}

test "the caption for Maud's first missed beat stays for six beats, though it's the call's last"
    with scenarios {
  with_tool(() => {
    held = time_frames("--springs 17 .O..oo")
    expect held.size == 49

    told =
      held.filter(frame => frame.caption == "Her hammer hangs in the air. His is already there.")
    expect told.map(frame => frame.half_beats) == [1, 11]
  })
}

// The half beats of each frame, if the pause between the call and the answer has this many.
fn timetable(spring: life.Spring, pause: Int) -> List<Int> {
  film.frames(packet.packets([spring])[0]).map(frame => match frame {
    :opening => 16
    :playing(_, _) => 1
    :breathing => pause
    :pondering => 12
    :wilting => 10
    :blooming(_) => 2
    :finished => 30
  })
}

fn expect_time_to_read(first: Phrase, date: life.Date) {
  spring = life.line(first).first_where(spring => spring.date == date) else panic("no such spring")
  held = time_frames("--springs {date.year()} '{rhythm.written(first)}'")
  pause = held[1 + 2 * spring.call.size].half_beats
  expect held.map(frame => frame.half_beats) == timetable(spring, pause)

  // The pause is one beat, unless the caption for a missed blow needs more to last six.
  told = held.filter(frame => frame.caption == story.filling(date)).sum(frame => frame.half_beats)
  if score.of(spring)[..spring.call.size].any(beat => beat.player == :apprentice) {
    expect (pause == 2 and told >= 12) or (pause > 2 and told == 12)
  } else {
    expect pause == 2 and told == 0
  }
}

test "a missed blow's caption stays for six beats in any spring, and only the pause is lengthened" (
  first: TinyPhrase,
  date: life.Date,
) with scenarios {
  with_tool(() => expect_time_to_read(first, date))
}

test "a missed blow's caption stays for six beats in the shortest rhythms, in every such year"
    with scenarios {
  with_tool(() => {
    chapter: life.Chapter = each(:first_miss, :spectacles, :gift, :sitting_down, :last_together)
    expect_time_to_read(rhythm.parse(each("O", "..o", "o..")), life.Date { life: 1, chapter })
  })
}

test "the smith's own first twelve springs keep their pause of one beat" with scenarios {
  with_tool(() => {
    spring = life.line(rhythm.heirloom())[each(0..springs_in_first_life)]
    held = time_frames("--springs {spring.date.year()} OooO.Oo.O")
    expect held.map(frame => frame.half_beats) == timetable(spring, 2)
  })
}
