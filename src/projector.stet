// Prints frames as whole lines. On a terminal it keeps time, and prints each frame over the last.
import sockets { SignalQueue }
import ./cursor
import ./film
import ./packet { Packet }
import ./printout { frame_text, printed_height, rows_printed }
import ./settings { Settings }
import ./timing
import ./window { Window }

spec fn is_on_terminal() -> Bool {
  every Terminal.is_terminal(stream) returned answer { stream != :output or answer }
}

// The window holds the whole packet, unwrapped, with a line left for the cursor.
spec fn may_move_cursor(shown: Packet, settings: Settings) -> Bool {
  not settings.scrolls
    and last Terminal.size(stream) returned :ok(columns, rows)
    and stream == :output
    and columns >= packet.width
    and rows >= rows_printed(shown, settings) + 1
}

// The last frame of each spring stays where it is, so that the scrollback becomes an album.
pub fn play_all(album: [Packet], settings: Settings) {
  sockets.receive_signals([:cont], continues => {
    if album.first() is some(first) { make_way(first, settings) }
    for shown in album { play(shown, settings, continues) }
  })
}

// A frame that plays in place clears the cursor's row, so the first has to begin below any text.
fn make_way(first: Packet, settings: Settings) {
  claim before cursor.send(move) { may_move_cursor(first, settings) and move is :past_text(_) }

  if settings.plays_in_place() and Window.holding(printed_height(first, settings)) is some(window) {
    cursor.start_fresh_row(window.columns)
  }
}

fn play(shown: Packet, settings: Settings, continues: SignalQueue) {
  // Every frame is printed, in order.
  claim print_frame.calls.size == film.frames(shown).size
  claim before print_frame(text, _) {
    last frame_text(drawn, frame, _) returned made
      and made == text
      and drawn == shown
      and film.frames(shown).get(print_frame.calls.size) == frame
  }

  // On a terminal, each frame is held once before the next is printed.
  claim before print_frame(_, _) {
    if is_on_terminal() { Timer.sleep.calls.size == print_frame.calls.size }
  }

  claim if is_on_terminal() { Timer.sleep.calls.size == print_frame.calls.size }

  // Each half of a beat is held for half a beat, whatever its stroke and whoever plays it. That's
  // half of a minute, divided by the beats in a minute.
  claim before Timer.sleep(time) {
    last frame_text(_, frame, _) returned _
      and if frame is :playing(_, _) { time == 30s / settings.tempo }
  }

  // The pause after the call is held for all of its half beats.
  claim before Timer.sleep(time) {
    last frame_text(_, frame, _) returned _
      and if frame == :breathing {
        time == 30s * timing.pause_after_call(shown) / settings.tempo
      }
  }

  // The cursor only moves where it may, and only goes back over this spring's last frame.
  claim before print_frame(_, clears_row) {
    if clears_row { may_move_cursor(shown, settings) }
  }

  claim before cursor.send(move) {
    may_move_cursor(shown, settings)
      and if move is :back(rows) {
        rows == rows_printed(shown, settings) and print_frame.calls.size > 0
      }
  }

  is_watched = Terminal.is_terminal(:output)
  plays_in_place = settings.plays_in_place()
  height = printed_height(shown, settings)
  for at, frame in film.frames(shown) {
    invariant print_frame.calls.size == at

    // Drawing can be slow, so it's done before the cursor is placed.
    text = frame_text(shown, frame, settings)
    is_in_place = plays_in_place and Window.holding(height) is not none
    if is_in_place { cursor.place(height, continues, has_last_frame: at > 0) }
    print_frame(text, clears_row: is_in_place)

    if is_watched { _ = Timer.sleep(timing.hold(shown, frame, settings.tempo)) }
  }
}

pub fn print_finished(shown: Packet, settings: Settings) {
  print_frame(frame_text(shown, :finished, settings), clears_row: false)
}

// A frame is printed in one piece, so that it doesn't flicker. Keys are echoed on the cursor's row,
// and would push the top border along it, or show beside it.
fn print_frame(text: Str, clears_row: Bool) {
  Console.print(if clears_row { "\r\u{1b}[K{text}" } else { text })
}
