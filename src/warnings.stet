// The warnings about a window that's too small, which come before the first packet.
import io
import ./packet { Packet }
import ./printout { printed_height, rows_printed }
import ./settings { Settings }
import ./window { Window, rows_needed }

// `rows_wanted` is how tall the window would have to be, if it's too short.
data Warnings { is_narrow: Bool = false, rows_wanted: Int? = none }

// There are none unless the packets go to a terminal whose size is known.
fn due(album: [Packet], settings: Settings) -> Warnings {
  // That many rows are enough for every packet and the cursor, and no fewer would be.
  claim if result.rows_wanted is some(wanted) {
    (every shown in album { rows_printed(shown, settings) + 1 <= wanted })
      and (any shown in album { rows_printed(shown, settings) + 1 == wanted })
  }

  // They're asked for just when packets are to play in place, and one didn't fit as measured.
  claim (result.rows_wanted is not none)
    == (Settings.plays_in_place returned true
      and last Terminal.size(:output) returned :ok(_, rows)
      and any shown in album { rows <= rows_printed(shown, settings) })
  claim if settings.scrolls or settings.skips_animation { result.rows_wanted is none }

  window = Window.measure() else return Warnings {}
  Warnings {
    // A packet that wraps is spoiled however it's printed.
    is_narrow: not window.is_wide_enough(),
    // One that's too tall only scrolls, as it does with --packets, --scroll or a dumb terminal.
    rows_wanted: if settings.plays_in_place() {
      rows_to_ask_for(album, settings, window)
    } else {
      none
    },
  }
}

fn rows_to_ask_for(album: [Packet], settings: Settings, window: Window) -> Int? {
  needed = rows_needed(try album.map(shown => printed_height(shown, settings)).max())
  if needed <= window.rows { none } else { needed }
}

pub fn give(album: [Packet], settings: Settings) {
  Warnings { is_narrow, rows_wanted } = due(album, settings)
  if is_narrow {
    io.print_error("anvil: a packet is {packet.width} columns wide, so widen this window")
  }

  if rows_wanted is some(rows) {
    io.print_error(
      "anvil: these packets need {rows} rows to play in place, so make this window taller"
    )
  }

  // The packets will push the warnings off the top.
  if is_narrow or rows_wanted is not none { _ = Timer.sleep(4s) }
}
