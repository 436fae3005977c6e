// The flower that crowns a plant. Its family comes from the phrase's plain strokes, which no
// mistake changes, so it's the same all down a line. Its fullness and color come from the odd ones.
import ./canvas { Canvas, Ink, Point }
import ./rhythm { Phrase }

pub type Family = rose | aster | tulip | lily
pub type Fullness = single | cupped | double | crowned

pub data Flower { family: Family, fullness: Fullness, ink: Ink }

// Rows above the last joint, including the calyx.
pub const height = 4

// Neighbors are near in hue, so that a line's color drifts.
const hues: List<Ink> = [:gold, :coral, :petal_pink, :violet, :sky, :mint]

pub fn of(phrase: Phrase) -> Flower uses nothing {
  plain = phrase.filter(stroke => not stroke.is_odd)
  oddities = phrase.size - plain.size
  stock = rhythm.seed(plain)
  Flower {
    family: Family.all[stock % Family.all.size],
    fullness: fullness_with(oddities),
    ink: hues[(stock / Family.all.size + oddities) % hues.size],
  }
}

table fullness_with(oddities: Int) -> Fullness {
  0     => :single
  1..=2 => :cupped
  3..=4 => :double
  else  => :crowned
}

const heart = '◉'

// Each row is centered on the stem.
table petals(family: Family, fullness: Fullness) -> List<Text> {
  :rose  | :single  => [".-.", "( ◉ )"]
  :rose  | :cupped  => [".-.", ".(.-.).", "( (◉) )"]
  :rose  | :double  => [".-^-.", ".( .-. ).", "( ((◉)) )"]
  :rose  | :crowned => [".-.^.-.", ".( (.-.) ).", "( (((◉))) )"]
  :aster | :single  => [`\|/`, "-(◉)-"]
  :aster | :cupped  => [". | .", `\\|//`, "=((◉))="]
  :aster | :double  => [`· \ | / ·`, `\\\|///`, "==((◉))=="]
  :aster | :crowned => [`✶ \ ✶ / ✶`, `·\\\\|////·`, "≡≡(((◉)))≡≡"]
  :tulip | :single  => ["▄ ◉ ▄", "▀███▀"]
  :tulip | :cupped  => ["▖  ◉  ▗", "█▄ █ ▄█", "▀█████▀"]
  :tulip | :double  => ["▙  ◉ ◉  ▟", "██▄▐█▌▄██", "▀█████▀"]
  :tulip | :crowned => ["▙  ◉ ◉ ◉  ▟", "█▙▐▙▐█▌▟▌▟█", "▀███████▀"]
  :lily  | :single  => ["╭╮◉╭╮", "•╰█╯•"]
  :lily  | :cupped  => ["◉", "╭─╮█╭─╮", "• ╰█╯ •"]
  :lily  | :double  => ["◉ ▲ ◉", "╭─╮▐█▌╭─╮", "• ╰─█─╯ •"]
  :lily  | :crowned => ["◉ ╭╮▲╭╮ ◉", "╭╮╰╮▐█▌╭╯╭╮", "•╰─┴─█─┴─╯•"]
}

pub fn Flower.draw(self, edit canvas: Canvas, joint: Point) {
  canvas.write(joint.moved(-1, -1), "╰╂╯", @ink)
  rows = petals(@family, @fullness)
  for row, line in rows {
    start = joint.moved(-(line.char_count() / 2), row - rows.size - 1)
    canvas.write(start, line, @ink)
    for column, glyph in line.char_list() {
      if glyph == heart { canvas.write(start.moved(column, 0), "{heart}", :yellow_hot) }
    }
  }
}
