// The printed parts of a seed packet: its border, its label and its sowing advice.
import unicode/wrapping
import ./canvas { Canvas, Ink, Point, Side }
import ./catalog { Variety }
import ./drill { Drill }
import ./flower
import ./life { Spring }
import ./plant
import ./rhythm { Stroke }
import ./score

// An ordinary packet fits a window of 80 by 24, with a line left for the cursor.
pub const width = 79
const least_sky = 14
const middle = width / 2
const margin = 4
const panel_width = 19
const mistakes_listed = 5
const anvil_height = 3
const advice_corner = Point { x: width - margin - panel_width, y: 2 }

// The strip is the top row of sky, between the title and the label.
pub const strip_row = 1

// `sky` is the rows between the border and the anvil.
pub type Packet {
  pub readonly spring: Spring,
  pub readonly variety: Variety,
  pub readonly drill: Drill,
  pub readonly has_empty_strip: Bool,  // in every frame of the spring
  parent: Variety?,
  sky: Int,
}
  claim score.is_score_of(@drill.beats, @spring)

// A tall plant gets a taller packet.
pub fn packets(springs: [Spring]) -> List<Packet> {
  // Every spring gets a packet, in order, with its own score.
  claim result.size == springs.size
  claim every at, made in result {
    made.spring == springs[at] and made.drill.beats == score.of(springs[at])
  }

  // A packet doesn't depend on the other springs.
  claim every at, made in result { made == packet_of(springs[at]) }

  springs.map(spring => packet_of(spring))
}

// A packet follows from its own spring alone, so it's the same whichever others are played.
fn packet_of(spring: Spring) -> Packet uses nothing {
  sky = max(least_sky, plant.grow(spring.answer()).height())
  Packet {
    spring,
    variety: catalog.variety(spring.call, spring.inherited),
    drill: Drill(score.of(spring)),
    // Only a flower can reach the strip, and only the plant that's saved comes into flower.
    has_empty_strip: plant.grow(spring.saved()).height() < sky,
    parent: parent_of(spring),
    sky,
  }
}

// The variety of the call as it was before its newest mistake.
fn parent_of(spring: Spring) -> Variety? {
  newest = try spring.inherited.last()
  sown = spring.call[..newest.at] + spring.call[newest.at + 1..]
  catalog.variety(sown, spring.inherited[..spring.inherited.size - 1])
}

pub fn Packet.root(self) -> Point { Point { x: middle, y: @sky } }

// The last row above the ground, under the middle of the anvil.
pub fn Packet.floor(self) -> Point { @root().moved(0, anvil_height) }

pub fn Packet.drill_corner(self) -> Point { Point { x: 3, y: @floor().y + 2 } }

pub fn Packet.height(self) -> Int { @drill_corner().y + @drill.height() + 2 }

pub fn Packet.caption_center(self) -> Point { Point { x: middle, y: @height() - 2 } }

// Returns the packet with nothing yet happening on it.
pub fn Packet.blank(self) -> Canvas {
  var canvas = Canvas(width, @height())
  @draw_border(edit canvas)
  @draw_label(edit canvas)

  canvas.write(advice_corner, "HOW TO SOW", :brass)
  for row, line in wrapped(catalog.advice(@spring.date, @spring.call)) {
    canvas.write(advice_corner.moved(0, 1 + row), line, :paper)
  }

  canvas
}

pub fn Packet.draw_next_variety(self, edit canvas: Canvas) {
  if @spring.kept_mistake() is none { return }
  seed = @spring.saved()
  next = catalog.variety(seed, @spring.handed_down())
  canvas.write(advice_corner.moved(0, 8), "NEXT SPRING", :brass)
  canvas.write(advice_corner.moved(0, 9), next.name, flower.of(seed).ink)
}

fn wrapped(text: Str) -> List<Text> {
  wrapping.at_spaces(text, F64(panel_width), word => F64(word.char_count()))
}

fn Packet.draw_label(self, edit canvas: Canvas) {
  top = Point { x: margin, y: 2 }
  canvas.write(top, @variety.name, flower.of(@spring.call).ink)
  canvas.write(top.moved(0, 1), @variety.latin, :iron)
  parent = @parent else {
    canvas.write(top.moved(0, 2), "an heirloom strain", :leather)
    for row, stroke in Stroke.all.filter(stroke => not stroke.is_odd) {
      draw_key(edit canvas, top.moved(0, 5 + row), stroke)
    }

    return
  }

  canvas.write(top.moved(0, 2), "a sport of", :leather)
  canvas.write(top.moved(0, 3), parent.name, :leather)
  listed = @spring.inherited.last_items(mistakes_listed)
  for row, mistake in listed {
    draw_key(edit canvas, top.moved(0, 5 + row), mistake.stroke)
    canvas.write(top.moved(12, 5 + row), "yr {mistake.year}", :iron)
  }

  older = @spring.inherited.size - listed.size
  if older > 0 {
    canvas.write(top.moved(0, 5 + listed.size), "and {older} older", :iron)
  }
}

fn draw_key(edit canvas: Canvas, at: Point, stroke: Stroke) {
  canvas.write(at, "{stroke.mark} {catalog.growth(stroke)}", plant.temper(stroke))
}

fn Packet.draw_border(self, edit canvas: Canvas) {
  jewel = flower.of(@spring.call).ink
  bottom = @height() - 1
  ground = @floor().y + 1
  canvas.write(Point { x: 2, y: ground }, "▀".repeat(width - 4), :moss)

  for side in Side.all {
    // `edge` is the outermost column, and the patterns run inward from it.
    edge = middle - side.sign * middle
    for y in 1..bottom {
      canvas.stamp(Point { x: edge, y }, side, ["║"], :brass)
      scroll = if y % 2 == 0 { "(" } else { ")" }
      canvas.stamp(Point { x: edge + side.sign, y }, side, ["{scroll}"], :leather)
    }

    for (y, corner) in [(0, "╔"), (bottom, "╚")] {
      canvas.stamp(Point { x: edge, y }, side, [corner + "═".repeat(middle)], :brass)
      for inset in 1..middle - 2 by 6 {
        canvas.stamp(Point { x: edge + side.sign * inset, y }, side, ["<❖>"], jewel)
      }
    }
  }

  canvas.write_centered(Point { x: middle, y: bottom }, "<❖>", jewel)
  top = Point { x: middle, y: 0 }
  canvas.write_centered(top, "╡{" ".repeat(39)}╞", :brass)
  canvas.write_centered(top, "SEEDS FROM THE ANVIL · SPRING {@spring.date.year()}", :gold)
}
