// Keys that the terminal echoes before or between springs, and Ctrl-D at the prompt.
import tasks
import server/scenarios { run_command }
import ../main { with_tool }
import ./pipe { album_of, piped_frames }
import ./tty { Tty, without_blank_lines }

// Returns as soon as this many frames have been printed.
fn Tty.wait_for_frames(self, count: Int) {
  while @frames_printed() < count { _ = tasks.sleep(50ms) }
}

test "a key pressed while a finished packet stands still leaves no trace" with scenarios {
  with_tool(() => {
    var tty = Tty("--springs 1-2 OooO.Oo.O", each(80, 100))
    tty.wait_for_frames(piped_frames("--springs 1 OooO.Oo.O").size)
    tty.print(each(" ", "^[[B"))
    expect tty.left_behind() == album_of("1-2")
  })
}

table Keypress | echo: Str {
  space        | " "
  letter       | "q"
  arrow        | "^[[B"
  tab          | "\t"
  erased       | "q\u{8} \u{8}"
  sentence     | "is this thing on, or what?"
  enter        | "\n"
}

type Keypresses = List<Keypress> where it.size <= 12
type Columns = Int where 79 <= it <= 130

// Cuts each line that has wrapped into the rows that it takes on the screen.
fn row_by_row(text: Str, columns: Int) -> Text {
  var rows = ""
  for line in text.lines() {
    if line == "" { rows.add("\n") }
    for row in line.char_list().chunks(columns) { rows.add("{Text.from_chars(row).trim_end()}\n") }
  }

  rows
}

test "whatever is typed between springs, each packet that plays in place has its usual border" (
  first_keys: Keypresses,
  later_keys: Keypresses,
  columns: Columns,
) with scenarios {
  with_tool(() => {
    var tty = Tty("--tempo 600 --springs 1-3 O", columns)
    var has_spare_lines = false
    for (springs, keys) in [("1", first_keys), ("1-2", later_keys)] {
      echo = keys.map(key => key.echo).join("")
      tty.wait_for_frames(piped_frames("--springs {springs} O").size)
      tty.print(echo)
      if keys.has(:enter) or echo.replace("\t", " ".repeat(8)).size >= columns {
        has_spare_lines = true
      }
    }

    left = row_by_row(tty.left_behind(), columns)
    packets = piped_frames("--packets --springs 1-3 O")
    expect left.count("SEEDS FROM") == 3  // No scrap of another title is left.
    expect packets.all(packet => "\n{left}".contains("\n{packet}"))
    expect has_spare_lines or left == packets.join("")
  })
}

test "the first packet begins on a row of its own, and covers nothing that was there" (
  keys: Keypresses,
  columns: Columns,
) with scenarios {
  with_tool(() => {
    var tty = Tty("--springs 1 OooO.Oo.O", columns)
    tty.print(keys.map(key => key.echo).join(""))
    expect tty.output() == ""

    // A key that's erased in the last column still shows, to the right of the cursor. That may go.
    var earlier = tty.screen()
    earlier.push("\u{1b}[K")

    tty.finish()
    expect without_blank_lines(row_by_row(tty.screen().with_scrollback(), columns))
      == without_blank_lines(row_by_row(earlier.with_scrollback() + album_of("1"), columns))
  })
}

// Types at the prompt, and then ends the input with Ctrl-D.
fn Tty.type_and_close(edit self, marks: Str) {
  _ = tasks.sleep(1s)
  @print(marks)
  @program.type_text(marks)
  @program.close_input()
}

test "a rhythm that's ended with Ctrl-D stays on its own line, above one packet" with scenarios {
  with_tool(() => {
    var tty = Tty("--springs 1")
    tty.type_and_close("O o .")
    packet = run_command("--packets --springs 1 Oo.").stdout
    expect tty.left_behind() == packet
    expect tty.screen().with_scrollback().contains(" o . O\nO o .\n{packet}")
  })
}

test "Ctrl-D at the prompt leaves the same screen as Enter, however the packets are played"
    with scenarios {
  with_tool(() => {
    (options, rows) = each(("", 24), ("", 12), ("--scroll", 24), ("--packets", 24))
    arguments = "{each("", "TERM=dumb")} {options} --springs 1"
    marks = each("O", "  ", "boom")
    screens = [marks, "{marks}\n"].map(typed => {
      var tty = Tty(arguments, rows: rows)
      tty.type_and_close(typed)
      tty.finish()
      tty.screen().with_scrollback()
    })

    expect screens[0] == screens[1]
  })
}
