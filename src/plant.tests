import ./rhythm

// How many columns a plant can spread on each side of its stem.
const spread = shoot_width * shoots_per_joint / 2

fn picture(phrase: Phrase) -> List<Text> {
  plant = grow(phrase)
  var canvas = Canvas(2 * spread + 1, plant.height())
  plant.draw(edit canvas, Point { x: spread, y: plant.height() - 1 }, plant.tempered())
  canvas.lines(:plain).filter(line => not line.is_blank()).map(line => "{line.trim_end()}")
}

test "heavy strokes grow stem, light ones leaves, and rests tendrils" {
  expected = [
    "                 ╭──╮",
    "               ┠─╯ @╯",
    "               ┃      ╭─◢◤",
    "          ╭──╮ ┃ ╭─◢◤─╯",
    "          ╰@ ╰─╂─╯",
    "               ┃",
    "               ┃",
  ]
  expect picture(rhythm.parse("O o . o O O .")).join("\n") == expected.join("\n")
}

test "a full joint sends up a runner" {
  expected = [
    "◥◣─╮      ◥◣─╮             ╭─◢◤",
    "   ╰─◥◣─╮    ╰─┤      ╭─◢◤─╯",
    "        ╰─◥◣─╮ │ ╭─◢◤─╯",
    "             ╰─┼─╯",
  ]
  expect picture(rhythm.parse("ooooooo")).join("\n") == expected.join("\n")
}

test "a stem that grows from a runner leaves no gap" {
  expect picture(rhythm.parse("oooooooO")).all(line => line.char_list()[spread] != ' ')
}

test "every beat can be seen, and no part hides another" (phrase: Phrase) {
  drawn = picture(phrase).join("\n")
  count = phrase.count(stroke => stroke == :light)
  expect drawn.count("◢◤") + drawn.count("◥◣") == count
  expect drawn.count("@") == phrase.count(stroke => stroke == :rest)

  shoot_ink = phrase.filter(stroke => stroke != :heavy).sum(stroke => {
    shoot_picture(stroke).join("").char_list().count(glyph => glyph != ' ')
  })

  stalk_ink = grow(phrase).top + 1
  expect drawn.char_list().count(glyph => not glyph.is_space()) == shoot_ink + stalk_ink
}

test "one more heavy stroke makes a taller plant" (phrase: Phrase) {
  expect grow(phrase + [Stroke.heavy]).top > grow(phrase).top
}
