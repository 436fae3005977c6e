fn picture(chapter: Chapter, beats_played: Size) -> Text {
  var canvas = Canvas(75, 5)
  draw(edit canvas, Point { x: 37, y: 4 }, chapter, beats_played)
  canvas.lines(:plain).join("\n")
}

test "the pear tree grows with the years" {
  blossoms = Chapter.all.map(chapter => picture(chapter, 0).count("✿"))
  expect blossoms.is_sorted() and Set.of(blossoms).size == 4
}

test "her shawl lies on the stool only in the last spring" {
  chapter = each(Chapter.all)
  expect picture(chapter, 0).contains("▒") == (chapter == :newcomer)
}

expect picture(:arrival, 0) != picture(:arrival, 1)
