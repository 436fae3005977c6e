// A frame as the lines of text that are printed.
import colors
import terminal
import ./drawing
import ./film { Frame }
import ./packet { Packet }
import ./settings { Settings }

pub fn frame_text(shown: Packet, frame: Frame, settings: Settings) -> Text {
  var lines = drawing.draw(shown, frame).lines(palette(settings))
  if omits_strip(shown, settings) { _ = lines.remove(packet.strip_row) }
  lines.join("\n")
}

pub fn printed_height(shown: Packet, settings: Settings) -> Int {
  shown.height() - if omits_strip(shown, settings) { 1 } else { 0 }
}

pub spec fn rows_printed(shown: Packet, settings: Settings) -> Int {
  if settings.is_compact and shown.has_empty_strip { shown.height() - 1 } else { shown.height() }
}

// A spring whose flower reaches the strip keeps it from its first frame, so as not to change
// height.
fn omits_strip(shown: Packet, settings: Settings) -> Bool {
  settings.is_compact and shown.has_empty_strip
}

fn palette(settings: Settings) -> colors.ColorSupport {
  if settings.forces_color { :ansi256 } else { terminal.palette(:output) }
}
