fn picture(date: Date, beats_played: Size) -> Text {
  var canvas = Canvas(75, 5)
  draw(edit canvas, Point { x: 37, y: 4 }, date, beats_played)
  canvas.lines(:plain).join("\n")
}

test "the pear tree grows with the years" {
  blossoms = life.dates.map(date => picture(date, 0).count("✿"))
  expect blossoms.is_sorted() and Set.of(blossoms).size == 4
  expect blossoms[11..].all(count => count == blossoms[11])
}

test "a shawl lies on the stool only in the last spring of a life" {
  date = each(life.dates)
  expect picture(date, 0).contains("▒") == (date.chapter == :newcomer)
}

expect picture(life.dates[0], 0) != picture(life.dates[0], 1)
