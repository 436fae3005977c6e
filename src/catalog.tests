import unicode/wrapping
import ./samples { springs_in_two_lives }

// A kind of mistake is kept at most once in a life, so these are all the names that a line can
// have.
test "no name could be given twice in a line, and each fits its panel" {
  var names = copy wild_names.1
  for stroke in Stroke.all.filter(stroke => stroke.is_odd) {
    names += names_after(stroke).1
    for older in 1..life.lives {
      mistakes = List.filled(older + 1, Mistake { stroke, year: 1, at: 0 })
      name = variety([stroke], mistakes).name
      expect name == variety(rhythm.heirloom(), mistakes).name
      names.push(name[1..name.size - 1])
    }
  }

  expect Set.of(names).size == names.size
  expect names.all(name => "'{name}'".char_count() <= 19)
}

test "a name is numbered only when it has an older namesake" {
  bell = Mistake { stroke: :ring, year: 1, at: 0 }
  names = [2, 4, 5, 8].map(count => variety([:ring], List.filled(count, bell)).name)
  expect names == ["'Ding Dong'", "'Dinner Gong'", "'Ding Dong 2'", "'Ding Dong 3'"]
}

test "all the advice fits its panel, and none is given in two springs of the first two lives" {
  dates = life.dates[..springs_in_two_lives]
  given = dates.flat_map(date => advice_for(date.chapter, people.playing(date, :master).sex))
  expect Set.of(given).size == given.size
  for text in given {
    expect wrapping.at_spaces(text, 19.0, word => F64(word.char_count())).size <= 6
    expect text.words().all(word => word.char_count() <= 19)
  }
}
