// Reads printed frames as a person would, with no sound. It knows where things are on the page, and
// calls none of the code that draws them. A Sheet has no color.
import extra/tui
import ./rhythm { Stroke }
import ./score { Player }

pub const stem_column = 39

// One printed frame. `anvil` is the row of the anvil's face.
pub data Sheet { rows: List<List<Char>>, anvil: Int }

pub fn sheet(lines: [Text]) -> Sheet {
  anvil = lines.find_where(line => line.contains("▀▀▜█████████████▛")) else panic("no anvil")
  Sheet { rows: lines.map(line => line.char_list()), anvil }
}

// Cuts what was printed into frames, with or without color. Each runs from its title to the next
// one, and whatever comes before the first is left out.
pub fn frames(printed: Str) -> List<Text> {
  var found = List<Text>()
  for line in printed.lines() {
    if line.contains("SEEDS FROM THE ANVIL ·") { found.push("") }
    if edit found.last() is some(frame) { frame.add("{line}\n") }
  }

  found
}

// Fails unless what was printed is whole frames, and nothing else.
pub fn sheets(printed: Str) -> List<Sheet> {
  found = frames(printed).map(frame => sheet(frame.lines().map(line => "{line}")))
  expect found.sum(whole => whole.rows.size) == printed.lines().size
  for whole in found {
    expect whole.rows.find_where(row => row.first() == '╚') == whole.rows.size - 1
  }

  found
}

pub fn Sheet.text(self, row: Int, from: Int, until: Int) -> Text {
  Text.from_chars(@rows[row][from..until])
}

pub fn Sheet.year(self) -> Int? {
  (_, some(after)) = @text(0, 20, 59).cut_text("SPRING") else return none
  after.trim().to_int()
}

pub data Played { player: Player, stroke: Stroke }

pub table word_for(stroke: Stroke) -> Str {
  :heavy    => "CLANG"
  :light    => "tink"
  :rest     => "(rest)"
  :ring     => "ding-g-g"
  :bounce   => "ta-tak"
  :sneeze   => "a-choo"
  :drop     => "clunk"
  :skid     => "skrrr"
  :backward => "thok?"
  :thumb    => "ow!"
  :daydream => "sigh"
}

// What lands in this frame, going by the word on each side of the anvil. A blow also needs its
// player's hammer on the anvil, and nothing else may have one there.
pub fn Sheet.landings(self) -> List<Played> {
  var found = List<Played>()
  for (player, from) in [(Player.master, stem_column - 13), (Player.apprentice, stem_column + 4)] {
    words = @text(@anvil + 1, from, from + 10).lower_ascii()
    strokes = Stroke.all.filter(stroke => words.contains(word_for(stroke).lower_ascii()))
    is_struck = @text(@anvil - 1, from, from + 10).contains("██")
    expect is_struck == strokes.any(stroke => stroke != :rest)
    found += strokes.map(stroke => Played { player, stroke })
  }

  found
}

pub fn Sheet.seeds(self) -> List<Played> { seeds_in(@rows[@anvil + 4..@rows.size - 2], 8, 77) }

// The seeds in these columns of a drill, from left to right and then in the next pair of furrows.
// It fails if two share a column.
pub fn seeds_in(furrows: [List<Char>], from: Int, until: Int) -> List<Played> {
  var found = List<Played>()
  for top in 0..furrows.size by 2 {
    for column in from..until {
      upper = furrows[top][column]
      lower = furrows[top + 1][column]
      if upper == lower and upper is ' ' | '╌' { continue }

      expect upper == ' ' or lower == ' '
      mark = if upper == ' ' { lower } else { upper }
      stroke = Stroke.all.first_where(stroke => stroke.mark == mark) else panic("not a seed")
      found.push(Played { player: if upper == ' ' { :apprentice } else { :master }, stroke })
    }
  }

  found
}

// A spot's columns to the right of the stem, and rows above the anvil's face.
pub data Spot { right: Int, up: Int }

// What's growing on a finished packet, from the top down, without the flower or the smiths.
pub fn Sheet.growth(self) -> Map<Spot, Char> {
  calyx = @calyx()
  var found = Map<Spot, Char>()
  for row in 1..@anvil {
    for right in -15..=15 {
      up = @anvil - 1 - row
      glyph = @rows[row][stem_column + right]
      is_flower = (row < calyx and right.abs() <= 5) or (row == calyx and right.abs() <= 1)
      is_smith = (up < 2 and right.abs() > 10) or (up == 2 and glyph is ',' | '§')
      if glyph != ' ' and not is_flower and not is_smith { found[Spot { right, up }] = glyph }
    }
  }

  found
}

// The three rows above the calyx.
pub fn Sheet.flower(self) -> List<Text> {
  List.filled_by(3, row => @text(@calyx() - 3 + row, stem_column - 5, stem_column + 6))
}

pub fn Sheet.calyx(self) -> Int {
  @rows.find_where(row => row[stem_column - 1..=stem_column + 1] == ['╰', '╂', '╯'])
    else panic("no flower")
}

// The label is on the left, and the advice on the right.
pub fn label_in(row: [Char]) -> Text { Text.from_chars(row[4..23]).trim_end() }
pub fn Sheet.label(self, row: Int) -> Text { label_in(@rows[row]) }
pub fn Sheet.advice(self, row: Int) -> Text { @text(row, 56, 75).trim_end() }

// The color that a terminal gives each cell of a printed line.
pub fn colors_of(line: Str) -> List<tui.Color> {
  var pane = tui.Pane.new(80, 2, 0)
  _ = pane.push(line)
  pane.frame(0).runs()[0].flat_map(run => List.filled(run.text.char_count(), run.style.color))
}
