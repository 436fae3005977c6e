// Moves the cursor to where the next frame belongs.
import sockets { SignalQueue }

// Whatever is already on the cursor's row is left there.
pub fn start_fresh_row(columns: Int) { send(:past_text(columns)) }

// A frame covers its spring's last one. But while the program is suspended, others print below
// that, and the next frame then goes below what they printed.
pub fn place(height: Int, continues: SignalQueue, has_last_frame: Bool) {
  // It goes back once at most, over the last frame, and not if it knows that it was suspended.
  claim send(Move.back(height)).calls.size <= 1
  claim before send(move) {
    if move is :back(rows) {
      rows == height and has_last_frame and last was_continued returned false
    }
  }

  // It may be suspended just as it goes back, so it asks again before anything is covered.
  claim after send(move) returned _ {
    if move is :back(_) {
      was_continued returned false or send(Move.forward(height)) called
    }
  }

  if was_continued(continues) {
    send(:next_row)
  } else if has_last_frame {
    send(:back(height))
    if was_continued(continues) {
      send(:forward(height))
      send(:next_row)
    }
  }
}

// Whether the program has been continued since this was last asked.
fn was_continued(continues: SignalQueue) -> Bool { continues.next(wait: 0s) is not none }

type Move =
  | back(rows: Int)
  | forward(rows: Int)       // stops at the foot of the window
  | next_row                 // scrolls the window at its foot
  | past_text(columns: Int)  // to the next row, unless the cursor is at the start of one

// The terminal has been sent the move by the time that this returns.
fn send(move: Move) {
  codes = match move {
    :back(rows) => "\u{1b}[{rows}F"
    :forward(rows) => "\u{1b}[{rows}E"
    :next_row => "\n"
    // A row's worth of spaces wraps unless it began at the start.
    :past_text(columns) => " ".repeat(columns) + "\r"
  }

  Stdout.write(codes)
  _ = Stdout.flush()
}
