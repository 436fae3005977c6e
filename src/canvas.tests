test "a picture is mirrored on the left, and its spaces are transparent" {
  var canvas = Canvas(9, 2)
  canvas.write(Point { x: 0, y: 0 }, "---------", :iron)
  for side in Side.all {
    canvas.stamp(Point { x: 4 + side.sign, y: 1 }, side, [" ╭<(", "─╯"], :iron)
  }

  expect canvas.lines(:plain) == [")>╮---╭<(", "  ╰─ ─╯  "]
}

test "two mirrors change nothing" (glyph: Char) { expect mirrored(mirrored(glyph)) == glyph }

test "color is printed only where it can be shown" {
  var canvas = Canvas(3, 1)
  canvas.write(Point { x: 0, y: 0 }, "a b", :verdigris)
  expect canvas.lines(:ansi256)[0].contains("38;5;78")
  expect not canvas.lines(:no_color)[0].contains("38;")
  expect canvas.lines(:plain) == ["a b"]
}
