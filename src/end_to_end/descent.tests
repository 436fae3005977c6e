// How each printed packet descends from the last.
import extra/tui
import server/scenarios { run_command }
import ../life
import ../main { with_tool }
import ../rhythm { Phrase, Stroke }
import ../viewer { Sheet }
import ./pipe { album_of }
import ./tty { Tty }

// What each mistake sprouts on the right of the stem and on the left, read without its spaces.
table sprouts(mistake: Stroke) -> List<Text> {
  :ring     => ["╭─┬──╯▟█▙", "─┬─╮▟█▙╰─"]
  :bounce   => ["╭┬─╮─╯●●", "╭─┬╮●●╰─"]
  :sneeze   => [`╭\|/─╯/|\`, `\|/╮/|\╰─`]
  :drop     => ["╭──╮─╯Ω", "╭──╮Ω╰─"]
  :skid     => ["╭><>─╯", "<><╮╰─"]
  :backward => ["╭O╥╥─╯", "╥╥O╮╰─"]
  :thumb    => ["╭▲▲▲─╯▼▼", "▲▲▲╮▼▼╰─"]
  :daydream => ["╭──╮─╯♥", "╭──╮♥╰─"]
  else      => []
}

// A stalk may gain a fork, and never loses one.
table grows_into(stalk: Char) -> Str {
  '┃'  => "┃┨┠"
  '┨'  => "┨╂"
  '┠'  => "┠╂"
  '┤'  => "┤┼"
  '├'  => "├┼"
  else => ""
}

// Returns the glyphs that are new beside the stem, and fails if any of the parent's has gone.
fn new_growth(parent: Sheet, child: Sheet) -> Text {
  before = parent.growth()
  after = child.growth()
  for spot, glyph in before {
    now = after.get(spot) else ' '
    expect now == glyph or (spot.right == 0 and grows_into(glyph).contains("{now}"))
  }

  var added = ""
  for spot, glyph in after {
    if not before.has(spot) and spot.right != 0 { added.push_char(glyph) }
  }

  added
}

fn expect_descent(first: Phrase) {
  album =
    viewer.sheets(run_command("--packets --springs 1-301", input: rhythm.written(first)).stdout)
  expect album.size == 111
  springs = life.line(first)
  for at in 1..album.size {
    parent = album[at - 1]
    child = album[at]
    if springs[at].kept_mistake() is some(mistake) {
      expect sprouts(mistake.stroke).has(new_growth(parent, child))
    } else {
      expect child.growth() == parent.growth() and child.flower() == parent.flower()
    }

    if springs[at - 1].kept_mistake() is none {
      for row in 2..12 { expect child.label(row) == parent.label(row) }
    } else {
      expect child.label(2) == parent.advice(11) and child.label(2) != parent.label(2)
      expect not album[..at].any(earlier => earlier.label(2) == child.label(2))
      expect child.label(4) == "a sport of" and child.label(5) == parent.label(2)
    }
  }
}

test "each printed packet has all of the last one's plant, and a kept mistake more" (first: Phrase)
    with scenarios {
  with_tool(() => expect_descent(first))
}

test "packets of bare stems, full joints and runners have all of the last one's plant"
    with scenarios {
  with_tool(() => {
    joint = "o".repeat(each(0, 1, 5, 6, 7, 12))
    expect_descent(rhythm.parse(each("{joint}O", "O{joint}", "{joint}OO{joint}O{joint}")))
  })
}

// The colors of the variety's name on each finished packet.
fn name_colors(arguments: Str) -> List<tui.Color> {
  tty = Tty("{arguments} --packets")
  expect tty.program.wait_for_exit(1s) == 0
  viewer.frames(tty.output()).map(frame => viewer.colors_of(frame.lines()[2])[4])
}

test "with 16 colors, no variety of the smith's own line is named in its parent's color"
    with scenarios {
  with_tool(() => {
    named = name_colors("TERM=xterm --springs 1-301 OooO.Oo.O")
    sheets = viewer.sheets(album_of("1-301"))
    expect named.size == 111
    for at in 1..111 {
      expect (named[at] == named[at - 1]) == (sheets[at].label(2) == sheets[at - 1].label(2))
    }
  })
}
