import ./life { Chapter }
import ./rhythm { Phrase }
import ./viewer

fn sown(drill: Drill, count: Int) -> List<Text> {
  var canvas = Canvas(name_width + furrow_width, drill.height())
  drill.draw(edit canvas, Point { x: 0, y: 0 }, ["She", "He"], count)
  canvas.lines(:plain)
}

fn expect_every_beat_sown(first: Phrase) {
  for spring in life.line(first) {
    drill = Drill(score.of(spring))
    furrows = sown(drill, drill.beats.size).map(line => line.char_list())
    expect furrows.all(furrow => not furrow.has('╌'))

    seeds = viewer.seeds_in(furrows, name_width, name_width + furrow_width)
    played = spring.call + spring.answer()
    expect seeds.first_items(played.size).map(seed => seed.stroke) == played
    expect seeds.size == drill.beats.size
  }
}

test "the call and the answer can be read from the drill, a seed to a column" (first: Phrase) {
  expect_every_beat_sown(first)
}

test "a long rhythm goes on in more furrows" {
  expect_every_beat_sown(rhythm.parse("Oo.".repeat(each(6, 11, 12, 40))))
}

test "the furrow lies open ahead of the last seed" {
  drill = Drill(score.of(life.line(rhythm.parse("Oo."))[0]))
  expect sown(drill, 4).map(line => line.replace("╌", "")) == ["She  O o .     ", "He           O "]
}
