// Prints frames as whole lines. On a terminal it keeps time, and prints each frame over the last.
import colors
import terminal
import ./film { Frame }
import ./packet { Packet }

pub type Tempo = Int where it >= 1, "has to be at least 1"

pub data Settings { tempo: Tempo, scrolls: Bool, forces_color: Bool }

// Both halves of every beat, played or rested, last equally long. The other frames are held for
// long enough to read them.
table half_beats(frame: Frame) -> Int {
  :playing(_, _)             => 1
  :breathing or :blooming(_) => 2
  :wilting                   => 10
  :pondering                 => 12
  :opening                   => 16
  :finished                  => 30
}

fn hold(frame: Frame, tempo: Tempo) -> Duration { 30s * half_beats(frame) / tempo }

fn palette(settings: Settings) -> colors.ColorSupport {
  if settings.forces_color { :ansi256 } else { terminal.palette(:output) }
}

// The cursor can't go back over lines that have wrapped, or scrolled off the top.
fn can_overprint(shown: Packet) -> Bool {
  :ok(columns, rows) = Terminal.size(:output) else return false
  terminal.palette(:output) != :plain and packet.width <= columns and shown.height() < rows
}

// The last frame stays where it is, so that the scrollback becomes an album of packets.
pub fn play(shown: Packet, settings: Settings) {
  is_watched = Terminal.is_terminal(:output)
  for frame in film.frames(shown) {
    overprints = is_watched and frame != :opening and not settings.scrolls and can_overprint(shown)
    print_frame(shown, frame, settings, if overprints { "\u{1b}[{shown.height()}F" } else { "" })
    if is_watched { _ = Timer.sleep(hold(frame, settings.tempo)) }
  }
}

pub fn print_finished(shown: Packet, settings: Settings) {
  print_frame(shown, :finished, settings, "")
}

// A frame is printed in one piece, so that it doesn't flicker.
fn print_frame(shown: Packet, frame: Frame, settings: Settings, cursor_move: Str) {
  Console.print(cursor_move + film.draw(shown, frame).lines(palette(settings)).join("\n"))
}
