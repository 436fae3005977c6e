// Prints frames as whole lines. On a terminal it keeps time, and prints each frame over the last.
import sockets { SignalQueue }
import terminal
import ./film { Frame }
import ./packet { Packet }
import ./printout { frame_text, printed_height, rows_printed }
import ./settings { Settings }
import ./timing

data Window { columns: Int, rows: Int }

// Returns none unless the cursor may be moved, in a window whose size is known.
fn measure_window(settings: Settings) -> Window? {
  if settings.scrolls or terminal.palette(:output) == :plain { return none }
  :ok(columns, rows) = Terminal.size(:output) else return none
  Window { columns, rows }
}

// The cursor can't go back over lines that have wrapped, or scrolled off the top.
fn Window.holds(self, height: Int) -> Bool { packet.width <= @columns and height < @rows }

spec fn is_on_terminal() -> Bool {
  every Terminal.is_terminal(stream) returned answer { stream != :output or answer }
}

// The window holds the whole packet, unwrapped, with a line left for the cursor.
spec fn may_move_cursor(shown: Packet, settings: Settings) -> Bool {
  not settings.scrolls
    and last Terminal.size(stream) returned :ok(columns, rows)
    and stream == :output
    and columns >= packet.width
    and rows >= rows_printed(shown, settings) + 1
}

// Returns how tall the window would have to be, if it's too short for a spring to play in place.
pub fn rows_wanted(album: [Packet], settings: Settings) -> Int? {
  // That many rows are enough for every packet and the cursor, and no fewer would be.
  claim if result is some(wanted) {
    (every shown in album { rows_printed(shown, settings) + 1 <= wanted })
      and (any shown in album { rows_printed(shown, settings) + 1 == wanted })
  }

  // They're asked for just when the window was measured, and some packet didn't fit.
  claim (result is not none)
    == (last Terminal.size(:output) returned :ok(_, rows)
      and any shown in album { rows <= rows_printed(shown, settings) })
  claim if settings.scrolls { result is none }

  window = try measure_window(settings)
  tallest = try album.map(shown => printed_height(shown, settings)).max()
  if tallest < window.rows { none } else { tallest + 1 }
}

// The last frame of each spring stays where it is, so that the scrollback becomes an album.
pub fn play_all(album: [Packet], settings: Settings) {
  sockets.receive_signals([:cont], continues => {
    for at, shown in album { play(shown, settings, continues, is_first: at == 0) }
  })
}

fn play(shown: Packet, settings: Settings, continues: SignalQueue, is_first: Bool) {
  // Every frame is printed, in order.
  claim print_frame.calls.size == film.frames(shown).size
  claim before print_frame(text, _) {
    last frame_text(drawn, frame, _) returned made
      and made == text
      and drawn == shown
      and film.frames(shown).get(print_frame.calls.size) == frame
  }

  // On a terminal, each frame is held once before the next is printed.
  claim before print_frame(_, _) {
    if is_on_terminal() { Timer.sleep.calls.size == print_frame.calls.size }
  }

  claim if is_on_terminal() { Timer.sleep.calls.size == print_frame.calls.size }

  // Each half of a beat is held for half a beat, whatever its stroke and whoever plays it. That's
  // half a minute, divided by the beats in one.
  claim before Timer.sleep(time) {
    last frame_text(_, frame, _) returned _
      and if frame is :playing(_, _) { time == 30s / settings.tempo }
  }

  // The pause after the call is held for all of its half beats.
  claim before Timer.sleep(time) {
    last frame_text(_, frame, _) returned _
      and if frame == :breathing {
        time == 30s * timing.pause_after_call(shown) / settings.tempo
      }
  }

  // The cursor only moves where it may, and only goes back over this spring's last frame.
  claim before print_frame(_, clears_row) {
    if clears_row { may_move_cursor(shown, settings) }
  }

  claim before move_cursor(move) {
    may_move_cursor(shown, settings)
      and if move is :back(rows) {
        rows == rows_printed(shown, settings) and print_frame.calls.size > 0
      }
  }

  is_watched = Terminal.is_terminal(:output)
  height = printed_height(shown, settings)
  for frame in film.frames(shown) {
    // Drawing can be slow, so it's done before the cursor is placed.
    text = frame_text(shown, frame, settings)
    if is_watched and measure_window(settings) is some(window) and window.holds(height) {
      if is_first and frame == :opening { move_cursor(:past_text(window.columns)) }
      place_cursor(frame, height, continues)
      print_frame(text, clears_row: true)
    } else {
      print_frame(text, clears_row: false)
    }

    if is_watched { _ = Timer.sleep(timing.hold(shown, frame, settings.tempo)) }
  }
}

// While the program is suspended, others print below its last frame, and the next goes below that.
fn place_cursor(frame: Frame, height: Int, continues: SignalQueue) {
  // It goes back once at most, over the last frame, and not if it knows that it was suspended.
  claim move_cursor(Move.back(height)).calls.size <= 1
  claim before move_cursor(move) {
    if move is :back(rows) {
      rows == height and frame != :opening and last was_continued returned false
    }
  }

  // It may be suspended just as it goes back, so it asks again before anything is covered.
  claim after move_cursor(move) returned _ {
    if move is :back(_) {
      was_continued returned false or move_cursor(Move.forward(height)) called
    }
  }

  if was_continued(continues) {
    move_cursor(:next_row)
  } else if frame != :opening {
    move_cursor(:back(height))
    if was_continued(continues) {
      move_cursor(:forward(height))
      move_cursor(:next_row)
    }
  }
}

// Whether the program has been continued since this was last asked.
fn was_continued(continues: SignalQueue) -> Bool { continues.next(wait: 0s) is not none }

type Move =
  | back(rows: Int)
  | forward(rows: Int)       // stops at the foot of the window
  | next_row                 // scrolls the window at its foot
  | past_text(columns: Int)  // to the next row, unless the cursor is at the start of one

// The terminal has been sent the move by the time that this returns.
fn move_cursor(move: Move) {
  codes = match move {
    :back(rows) => "\u{1b}[{rows}F"
    :forward(rows) => "\u{1b}[{rows}E"
    :next_row => "\n"
    // A row's worth of spaces wraps unless it began at the start.
    :past_text(columns) => " ".repeat(columns) + "\r"
  }

  Stdout.write(codes)
  _ = Stdout.flush()
}

pub fn print_finished(shown: Packet, settings: Settings) {
  print_frame(frame_text(shown, :finished, settings), clears_row: false)
}

// A frame is printed in one piece, so that it doesn't flicker. Keys are echoed on the cursor's row,
// and would push the top border along it, or show beside it.
fn print_frame(text: Str, clears_row: Bool) {
  Console.print(if clears_row { "\r\u{1b}[K{text}" } else { text })
}
