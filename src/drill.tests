import ./life { Chapter }
import ./rhythm { Phrase }

fn sown(drill: Drill, count: Int) -> List<Text> {
  var canvas = Canvas(name_width + furrow_width, drill.height())
  drill.draw(edit canvas, Point { x: 0, y: 0 }, ["She", "He"], count)
  canvas.lines(:plain)
}

// Reads the seeds back in time order, as a person would, and fails if two share a column.
fn read_seeds(lines: [Text]) -> Text {
  var seeds = ""
  for pair in lines.chunks(2) {
    upper = pair[0].char_list()
    lower = pair[1].char_list()
    for column in name_width..upper.size {
      expect upper[column] == ' ' or lower[column] == ' '
      seed = if upper[column] == ' ' { lower[column] } else { upper[column] }
      if seed != ' ' { seeds.push_char(seed) }
    }
  }

  seeds
}

fn expect_every_beat_sown(first: Phrase) {
  for spring in life.line(first) {
    drill = Drill(score.of(spring))
    seeds = read_seeds(sown(drill, drill.beats.size))
    played = rhythm.written(spring.call + spring.answer()).replace(" ", "")
    expect seeds.starts_with(played) and seeds.size == drill.beats.size
  }
}

test "the call and the answer can be read from the drill, a seed to a column" (first: Phrase) {
  expect_every_beat_sown(first)
}

test "a long rhythm goes on in more furrows" {
  expect_every_beat_sown(rhythm.parse("Oo.".repeat(each(6, 11, 12, 40))))
}

test "the furrow lies open ahead of the last seed" {
  drill = Drill(score.of(life.line(rhythm.parse("Oo."))[0]))
  expect sown(drill, 4).map(line => line.replace("╌", "")) == ["She  O o .     ", "He           O "]
}
