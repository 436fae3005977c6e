// Ctrl-Z and `fg` in the middle of a spring.
import sim
import tasks
import server/scenarios { run_command }
import ../main { with_tool }
import ./pipe { album_of, piped_frames }
import ./tty { Tty, without_blank_lines }

fn Tty.suspend_while_printing(edit self, text: Str) {
  @program.signal(:stop)
  _ = tasks.sleep(1s)
  @print(text)
  @program.signal(:cont)
}

test "after Ctrl-Z and fg, a spring finishes below what was printed meanwhile" with scenarios {
  with_tool(() => {
    arguments = "--tempo 600 --springs 1 OooO.Oo.O"
    other = each(run_command("--packets --springs 24 O").stdout, "")
    shell = "^Z\n[1]+  Stopped\n{other}$ fg\nanvil {arguments}\n"

    var tty = Tty(arguments)
    _ = tasks.sleep(2.01s)
    interrupted = piped_frames(arguments)[tty.frames_printed() - 1]
    tty.suspend_while_printing(shell)
    expect without_blank_lines(tty.left_behind()) == interrupted + shell + album_of("1")
  })
}

// The program runs for some hundredths of a second, and then stands while others print some lines.
// A prompt leaves the cursor partway along a row.
data Suspension { after: Hundredths, lines: LineCount, ends_in_prompt: Bool }
type Hundredths = Int where 1 <= it <= 300
type LineCount = Int where 0 <= it <= 30
type Suspensions = List<Suspension> where it.size <= 5

test "however it's suspended, a spring skips no frame and covers nothing but its own last one" (
  suspensions: Suspensions,
  is_compact: Bool,
  is_tall: Bool,
) with scenarios {
  with_tool(() => {
    // Printing then takes no time, so each stop falls between frames. The next test has the others.
    sim.set_max_delay(0ms)
    arguments = "--tempo 600 --springs 1-2 {if is_compact { "--compact" } else { "" }} O."
    frames = piped_frames(arguments)
    var tty = Tty(arguments, rows: if is_tall { 60 } else { 24 })

    // What others printed, by the number of frames that came before it.
    var others = Map<Int, Text>()
    for suspension in suspensions {
      _ = tasks.sleep(10ms * suspension.after + 1ms)
      if tty.program.exit_code() is not none { break }
      lines = List.filled_by(suspension.lines, line => "line {line}\n").join("")
      text = "^Z\n" + lines + if suspension.ends_in_prompt { "$" } else { "" }
      others.get_or_insert(tty.frames_printed(), "").add(text)
      tty.suspend_while_printing(text)
    }

    left = tty.left_behind()
    expect tty.frames_printed() == frames.size

    var expected = ""
    for at, frame in frames {
      is_finished = frames.get(at + 1)?.lines().first() != frame.lines().first()
      if others.get(at + 1) is some(text) {
        expected.add("{frame}{text}\n")
      } else if is_finished {
        expected.add(frame)
      }
    }

    expect without_blank_lines(left) == without_blank_lines(expected)
  })
}

// The simulator takes 2 ms over each look at the signals, so these stops fall before, between and
// after the steps of printing one frame. If the cursor is up, others print on the last frame.
test "a stop at any instant of printing a frame covers nothing that others print" with scenarios {
  with_tool(() => {
    arguments = "--tempo 600 --springs 1 O"
    lines = List.filled_by(each(1, 30), line => "<line {line}>")
    var was_cursor_up = false
    for offset in 0..20 {
      var tty = Tty(arguments)
      _ = tasks.sleep(798ms + 500us * offset)  // The opening is held for 800 ms.
      tty.suspend_while_printing("^Z\n{lines.join("\n")}\n")
      if tty.sent().contains("F^Z") { was_cursor_up = true }

      tty.finish()
      expect tty.frames_printed() == piped_frames(arguments).size
      rows = tty.screen().with_scrollback()
      expect lines.all(line => rows.contains("\n{line}"))
      expect rows.trim_end().ends_with("\n{run_command("--packets {arguments}").stdout.trim_end()}")
    }

    expect was_cursor_up
  })
}

test "--scroll never moves the cursor, even after being suspended" with scenarios {
  with_tool(() => {
    var tty = Tty("--scroll --springs 1-2 O")
    _ = tasks.sleep(4s)
    tty.suspend_while_printing("")
    expect tty.left_behind() == run_command("--springs 1-2 O").stdout
    expect not tty.has_moved_cursor()
  })
}
