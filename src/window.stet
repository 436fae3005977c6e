// The terminal's window, and whether a packet fits in it.
import ./packet

pub data Window { columns: Int, rows: Int }

// Returns none unless standard output is a terminal whose size is known.
pub fn Window.measure() -> Window? {
  if not Terminal.is_terminal(:output) { return none }
  :ok(columns, rows) = Terminal.size(:output) else return none
  Window { columns, rows }
}

pub fn Window.is_wide_enough(self) -> Bool { packet.width <= @columns }

// The cursor takes a row of its own, below the packet.
pub fn rows_needed(height: Int) -> Int { height + 1 }

// Measures the window, and returns it if a frame of this height can be printed over. The cursor
// can't go back over lines that have wrapped, or scrolled off the top.
pub fn Window.holding(height: Int) -> Window? {
  window = try Window.measure()
  if window.is_wide_enough() and rows_needed(height) <= window.rows { window } else { none }
}
