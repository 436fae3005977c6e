// A grid of colored characters, which is printed as whole lines.
import colors
import extra/tui

// `number` is one of the terminal's 256 indexed colors. With only 16, an ink is shown as the
// nearest of them, unless it has a `fallback`. Pink's nearest is red, as coral's is, so a pink
// flower has an ink of its own that can be told from coral.
pub table Ink | number: u8 | is_bold: Bool | fallback: u8? = none {
  white_hot   | 231        | true
  yellow_hot  | 227        | true
  orange_hot  | 208        | true
  red_hot     | 160        | false
  ember       | 166        | false
  verdigris   | 78         | false
  moss        | 65         | false
  blued       | 74         | false
  gold        | 220        | true
  pink        | 211        | true
  petal_pink  | 211        | true          | bright_magenta
  violet      | 141        | true
  sky         | 117        | true
  coral       | 209        | true
  mint        | 121        | true
  blossom     | 218        | false
  paper       | 223        | false
  brass       | 179        | false
  leather     | 137        | false
  silver      | 252        | false
  iron        | 246        | false
  ash         | 241        | false
}

// The packet brings its own dark ground, so that the iron glows on a light terminal too.
const soot: u8 = 233

const bright_magenta: u8 = 13

fn Ink.style(self, palette: colors.ColorSupport) -> tui.Style {
  number = if palette == :ansi16 { @fallback else @number } else { @number }
  tui.Style { color: :numbered(number), background: :numbered(soot), bold: @is_bold }
}

pub data Point { x: Int, y: Int }

pub fn Point.moved(self, right: Int, down: Int) -> Point { Point { x: @x + right, y: @y + down } }

pub table Side | sign: Int {
  left         | -1
  right        | 1
}

pub data Cell { glyph: Char, ink: Ink }

pub type Canvas { pub readonly rows: List<List<Cell>> }

pub fn Canvas.new(width: Size, height: Size) -> Canvas {
  Canvas { rows: List.filled(height, List.filled(width, Cell { glyph: ' ', ink: :paper })) }
}

pub spec fn Canvas.glyph_at(self, x: Int, y: Int) -> Char? {
  if 0 <= y < @rows.size and 0 <= x < @rows[y].size { @rows[y][x].glyph } else { none }
}

pub fn Canvas.put(edit self, at: Point, glyph: Char, ink: Ink) {
  claim @glyph_at(at.x, at.y) == glyph
  claim every x: Int {
    every y: Int {
      if x != at.x or y != at.y { @glyph_at(x, y) == (old self).glyph_at(x, y) }
    }
  }

  @rows[at.y][at.x] = Cell { glyph, ink }
}

// Writes one line from left to right. Its spaces cover what was there.
pub fn Canvas.write(edit self, start: Point, text: Str, ink: Ink) {
  claim every x: Int {
    every y: Int {
      if x < start.x or y != start.y { @glyph_at(x, y) == (old self).glyph_at(x, y) }
    }
  }

  for offset, glyph in text.char_list() { @put(start.moved(offset, 0), glyph, ink) }
}

pub fn Canvas.write_centered(edit self, center: Point, text: Str, ink: Ink) {
  @write(center.moved(-(text.char_count() / 2), 0), text, ink)
}

// Draws a picture whose last row begins at `foot` and runs toward `side`. Pictures are written as
// they look on the right, and mirrored for the left. Their spaces are transparent.
pub fn Canvas.stamp(edit self, foot: Point, side: Side, picture: [Text], ink: Ink) {
  for row, line in picture {
    for column, glyph in line.char_list() {
      if glyph == ' ' { continue }
      at = foot.moved(side.sign * column, row + 1 - picture.size)
      @rows[at.y][at.x] = Cell { glyph: if side == :left { mirrored(glyph) } else { glyph }, ink }
    }
  }
}

// Changes one cell's glyph and keeps its ink.
pub fn Canvas.reshape(edit self, at: Point, change: fn(Char) -> Char) {
  edit cell = @rows[at.y][at.x]
  cell.glyph = change(cell.glyph)
}

// Each glyph is next to its mirror image.
const mirror_pairs: List<Char> = `()<>/\╭╮╰╯◢◣◤◥▟▙▜▛▗▖▝▘▐▌┠┨╔╗╚╝`.char_list()

fn mirrored(glyph: Char) -> Char {
  at = mirror_pairs.find(glyph) else return glyph
  mirror_pairs[at ^ 1]
}

pub fn Canvas.lines(self, palette: colors.ColorSupport) -> List<Text> {
  @rows.map(row => tui.format_runs(runs(row, palette), palette))
}

// A space looks the same in every ink, so it joins the run before it. So does an ink that looks the
// same as that run's.
fn runs(row: [Cell], palette: colors.ColorSupport) -> List<tui.Run> {
  var found = List<tui.Run>(), ink: Ink? = none
  for cell in row {
    if ink is none or (cell.glyph != ' ' and ink != cell.ink) {
      ink = cell.ink
      style = cell.ink.style(palette)
      if found.last()?.style != style { found.push(tui.Run { text: "", style }) }
    }

    found[found.size - 1].text.push_char(cell.glyph)
  }

  found
}
