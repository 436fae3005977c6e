fn is_played_within(part: [Stroke], whole: [Stroke]) -> Bool {
  var found = 0
  for stroke in whole {
    if part.get(found) == stroke { found += 1 }
  }

  found == part.size
}

test "all of last spring's plant is still there, in the same place" (first: Phrase) {
  springs = lifetime(first)
  for at in 1..springs.size {
    parent = plant.grow(springs[at - 1].call)
    child = plant.grow(springs[at].call)
    expect parent.parts.all(part => child.parts.has(part))
    expect child.flower.family == parent.flower.family

    added = child.parts.filter(part => not parent.parts.has(part)).map(part => part.stroke)
    match springs[at - 1].kept_mistake() {
      some(mistake) => expect added == [mistake.stroke]
      none => expect added.is_empty()
    }
  }
}

test "a fumble sprouts one odd thing, and moves nothing else" (first: Phrase) {
  for spring in lifetime(first) {
    slip = spring.fumble else continue
    var parts = plant.grow(spring.answer()).parts
    expect parts.remove(slip.at).stroke.is_odd
    expect parts == plant.grow(spring.call).parts
  }
}

test "the newcomer is taught the first rhythm and every kept mistake" (first: Phrase) {
  springs = lifetime(first)
  lesson = springs[springs.size - 1]
  expect lesson.chapter == :newcomer
  expect is_played_within(first, lesson.call)
  expect lesson.inherited.map(mistake => mistake.year) == [1, 3, 9, 17, 24]

  expected = first + lesson.inherited.map(mistake => mistake.stroke)
  expect lesson.call.sorted_by(stroke => Int(stroke)) == expected.sorted_by(stroke => Int(stroke))
}

test "no mistake is made twice, and only some are kept" (first: Phrase) {
  springs = lifetime(first)
  expect Set.of(springs.filter_map(spring => spring.fumble?.stroke)).size == 8
  expect springs.count(spring => spring.kept_mistake() is not none) == 6
}

test "a kept mistake is first sown the very next spring" {
  for at in 1..Chapter.all.size {
    if Chapter.all[at - 1].outcome == :kept {
      expect Chapter.all[at].year == Chapter.all[at - 1].year + 1
    }
  }
}
