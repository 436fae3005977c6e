// The simulated terminal that the program is run on, and what a person would see on it.
import tasks
import extra/tui
import server/scenarios { HostProcess, start_command }
import ../viewer

// The program shares its terminal with the shell, and with the echo of what's typed. `shared` is
// all that any of them had sent when someone else last printed, and it has the program's first
// `bytes_shared` bytes.
pub type Tty {
  pub readonly program: HostProcess,
  pub readonly columns: Int,
  pub readonly rows: Int,
  shared: Text = "",
  bytes_shared: Size = 0,
}

// Starts the program, which prints nothing until the test first waits.
pub fn Tty.new(
  arguments: Str,
  columns: Int = 80,
  rows: Int = 24,
  pipes_output: Bool = false,
) -> Tty {
  program = start_command(arguments, has_piped_output: pipes_output, has_terminal: true)
  program.resize(columns, rows)
  Tty { program, columns, rows }
}

pub fn Tty.resize(edit self, columns: Int, rows: Int) {
  @program.resize(columns, rows)
  @columns = columns
  @rows = rows
}

// All that the program itself has sent.
pub fn Tty.output(self) -> Text { @program.terminal_output() }

// All that anyone has sent.
pub fn Tty.sent(self) -> Text { @shared + @output()[@bytes_shared..] }

pub fn Tty.frames_printed(self) -> Int { viewer.frames(@output()).size }

// Whether the program has sent any control code but a color or the end of a line.
pub fn Tty.has_moved_cursor(self) -> Bool {
  sent = @output()
  codes = sent.split('\u{1b}').list()[1..]
  sent.count("\r") > sent.count("\r\n")
    or codes.any(code => not code.cut('m').0.trim_chars(color_code).is_empty())
}

const color_code = ascii_set("[0123456789;")

// Types a line for the program to read. It isn't echoed.
pub fn Tty.enter(self, line: Str) { @program.type_text("{line}\n") }

// Adds text from someone else, after all that the program has printed so far.
pub fn Tty.print(edit self, text: Str) {
  printed = @output()
  @shared.add(printed[@bytes_shared..] + text.replace("\n", "\r\n"))
  @bytes_shared = printed.size
}

// Looks in the middle of every period until the program ends, and returns what it has newly sent at
// each look.
pub fn Tty.poll(self, period: Duration) -> List<Text> {
  var news = List<Text>(), bytes_read = 0
  _ = tasks.sleep(period / 2)
  while @program.exit_code() is none {
    printed = @output()
    news.push(printed[bytes_read..])
    bytes_read = printed.size
    _ = tasks.sleep(period)
  }

  expect @program.exit_code() == 0
  news
}

// Waits for the program to end well.
pub fn Tty.finish(self) { expect @program.wait_for_exit(1h) == 0 }

pub fn Tty.screen(self) -> Screen {
  var screen = Screen(@columns, @rows)
  screen.push(@sent())
  screen
}

// Waits for the program to end, and returns the lines that are left, from the first packet on.
pub fn Tty.left_behind(self) -> Text {
  @finish()
  text = @screen().with_scrollback()
  (_, some(packets)) = text.cut_text("╔") else panic("no packet")
  "╔" + packets.trim_end() + "\n"
}

// A pane with a long scrollback is slow, so rows are copied to `scrollback` as they leave it.
pub type Screen { pane: tui.Pane, scrollback: Text = "" }

pub fn Screen.new(columns: Int = 80, rows: Int = 24) -> Screen {
  Screen { pane: tui.Pane.new(columns, rows, 4) }
}

pub fn Screen.push(edit self, sent: Str) {
  for line in sent.split_inclusive('\n') {
    top = @pane.lines_scrolled
    _ = @pane.push(line)
    @scrollback.add(@lines(top, @pane.lines_scrolled))
  }
}

// The rows that are in the window.
pub fn Screen.in_view(self) -> Text { @pane.frame(0).text() }

// The lines that a person would find in the window and by scrolling back.
pub fn Screen.with_scrollback(self) -> Text {
  @scrollback + @lines(@pane.lines_scrolled, @pane.lines_scrolled + @pane.rows)
}

fn Screen.lines(self, from: Size, until: Size) -> Text {
  var text = ""
  for number in from..until {
    // When a line wraps, the terminal fills the rest of its last row with the packet's dark ground.
    row = @pane.row(number).map(run => run.text).join("")
    text.add(if row.ends_with("\n") { "{row.trim_end()}\n" } else { row })
  }

  text
}

pub fn without_blank_lines(text: Str) -> Text {
  text.lines().filter(line => not line.is_blank()).map(line => "{line}\n").join("")
}
