// Prints frames as whole lines. On a terminal it keeps time, and prints each frame over the last.
import colors
import terminal
import ./film { Frame }
import ./packet { Packet }

pub type Tempo = Int where it >= 1, "has to be at least 1"

pub data Settings { tempo: Tempo, scrolls: Bool, is_compact: Bool, forces_color: Bool }

// Both halves of every beat, played or rested, last equally long. The other frames are held for
// long enough to read them.
table half_beats(frame: Frame) -> Int {
  :playing(_, _)             => 1
  :breathing or :blooming(_) => 2
  :wilting                   => 10
  :pondering                 => 12
  :opening                   => 16
  :finished                  => 30
}

fn hold(frame: Frame, tempo: Tempo) -> Duration { 30s * half_beats(frame) / tempo }

fn palette(settings: Settings) -> colors.ColorSupport {
  if settings.forces_color { :ansi256 } else { terminal.palette(:output) }
}

// A spring whose flower reaches the strip keeps it from its first frame, so as not to change
// height.
fn omits_strip(shown: Packet, settings: Settings) -> Bool {
  settings.is_compact and shown.has_empty_strip
}

// The cursor can't go back over lines that have wrapped, or scrolled off the top.
fn can_overprint(height: Int) -> Bool {
  :ok(columns, rows) = Terminal.size(:output) else return false
  terminal.palette(:output) != :plain and packet.width <= columns and height < rows
}

spec fn is_on_terminal() -> Bool {
  every Terminal.is_terminal(stream) returned answer { stream != :output or answer }
}

spec fn rows_printed(shown: Packet, settings: Settings) -> Int {
  if settings.is_compact and shown.has_empty_strip { shown.height() - 1 } else { shown.height() }
}

// The last frame stays where it is, so that the scrollback becomes an album of packets.
pub fn play(shown: Packet, settings: Settings) {
  // Every frame is printed, in order.
  claim print_frame.calls.size == film.frames(shown).size
  claim before print_frame(printed, frame, _, _) {
    printed == shown and film.frames(shown).get(print_frame.calls.size) == frame
  }

  // On a terminal, each frame is held once before the next is printed.
  claim before print_frame(_, _, _, _) {
    if is_on_terminal() { Timer.sleep.calls.size == print_frame.calls.size }
  }

  claim if is_on_terminal() { Timer.sleep.calls.size == print_frame.calls.size }

  // Each half of a beat is held for half a beat, whatever its stroke and whoever plays it.
  claim before Timer.sleep(time) {
    last print_frame(_, frame, _, _) returned _
      and if frame is :playing(_, _) { time == 30s / settings.tempo }
  }

  // The cursor only goes back over this spring's last frame, and only if the window holds all of
  // that, unwrapped, with a line left for the cursor.
  claim before print_frame(_, _, _, cursor_move) {
    cursor_move == ""
      or (cursor_move == "\u{1b}[{rows_printed(shown, settings)}F"
        and print_frame.calls.size > 0
        and not settings.scrolls
        and last Terminal.size(stream) returned :ok(columns, rows)
        and stream == :output
        and columns >= packet.width
        and rows >= rows_printed(shown, settings) + 1)
  }

  is_watched = Terminal.is_terminal(:output)
  height = shown.height() - if omits_strip(shown, settings) { 1 } else { 0 }
  for frame in film.frames(shown) {
    overprints = is_watched and frame != :opening and not settings.scrolls and can_overprint(height)
    print_frame(shown, frame, settings, if overprints { "\u{1b}[{height}F" } else { "" })
    if is_watched { _ = Timer.sleep(hold(frame, settings.tempo)) }
  }
}

pub fn print_finished(shown: Packet, settings: Settings) {
  print_frame(shown, :finished, settings, "")
}

// A frame is printed in one piece, so that it doesn't flicker.
fn print_frame(shown: Packet, frame: Frame, settings: Settings, cursor_move: Str) {
  var lines = film.draw(shown, frame).lines(palette(settings))
  if omits_strip(shown, settings) { _ = lines.remove(packet.strip_row) }
  Console.print(cursor_move + lines.join("\n"))
}
