test "a picture is mirrored on the left, and its spaces are transparent" {
  var canvas = Canvas(9, 2)
  canvas.write(Point { x: 0, y: 0 }, "---------", :iron)
  for side in Side.all {
    canvas.stamp(Point { x: 4 + side.sign, y: 1 }, side, [" ╭<(", "─╯"], :iron)
  }

  expect canvas.lines(:plain) == [")>╮---╭<(", "  ╰─ ─╯  "]
}

test "two mirrors change nothing" (glyph: Char) { expect mirrored(mirrored(glyph)) == glyph }

test "color is printed only where it can be shown" {
  var canvas = Canvas(3, 1)
  canvas.write(Point { x: 0, y: 0 }, "a b", :verdigris)
  expect canvas.lines(:ansi256)[0].contains("38;5;78")
  expect not canvas.lines(:no_color)[0].contains("38;")
  expect canvas.lines(:plain) == ["a b"]
}

// `none` is a space.
type Marks = List<Ink?> where it.size <= 60

fn expect_inks_shown(marks: [Ink?]) {
  var canvas = Canvas(marks.size + 1, 1)
  for x, ink in marks {
    if ink is some(color) { canvas.put(Point { x, y: 0 }, '@', color) }
  }

  var pane = tui.Pane.new(80, 2, 0), x = 0
  _ = pane.push(canvas.lines(:ansi256)[0])
  for run in pane.frame(0).runs()[0] {
    for glyph in run.text.chars {
      if x <= marks.size { expect run.style.background == :numbered(233) }
      if marks.get(x) is some(some(ink)) {
        expect glyph == '@' and run.style.color == :numbered(ink.number)
        expect run.style.bold == ink.is_bold
      } else {
        expect glyph == ' '
      }

      x += 1
    }
  }

  expect x > marks.size
}

test "a terminal shows each glyph in its own ink, on the dark ground" (marks: Marks) {
  expect_inks_shown(marks)
}

test "no ink runs into the one beside it" {
  expect_inks_shown([some(each(Ink.all)), some(each(Ink.all))])
}
