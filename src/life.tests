fn is_played_within(part: [Stroke], whole: [Stroke]) -> Bool {
  var found = 0
  for stroke in whole {
    if part.get(found) == stroke { found += 1 }
  }

  found == part.size
}

test "all of last spring's plant is still there, in the same place" (first: Phrase) {
  springs = line(first)
  for at in 1..springs.size {
    parent = plant.grow(springs[at - 1].call)
    child = plant.grow(springs[at].call)
    expect parent.parts.all(part => child.parts.has(part))
    expect child.flower.family == parent.flower.family

    added = child.parts.filter(part => not parent.parts.has(part)).map(part => part.stroke)
    match springs[at - 1].kept_mistake() {
      some(mistake) => expect added == [mistake.stroke]
      none => expect added.is_empty()
    }
  }
}

test "a fumble sprouts one odd thing, and moves nothing else" (first: Phrase) {
  for spring in line(first) {
    slip = spring.fumble else continue
    var parts = plant.grow(spring.answer()).parts
    expect parts.remove(slip.at).stroke.is_odd
    expect parts == plant.grow(spring.call).parts
  }
}

// These years of the first life, and the same years of each later one, as far as `lives_lived`.
fn in_each_life(years: [Int], lives_lived: Size) -> List<Int> {
  List
    .filled_by(lives_lived, past => years.map(year => 30 * past + year))
    .flat_map(some_years => copy some_years)
}

test "each life's packets come thirty years after the last one's" {
  expect dates.map(date => date.year())
    == [1] + in_each_life([2, 3, 4, 9, 10, 17, 18, 24, 25, 30, 31], 10)
}

test "the newcomer is taught the first rhythm and every kept mistake" (first: Phrase) {
  springs = line(first)
  for lives_lived in 1..=10 {
    lesson = springs[11 * lives_lived]
    expect lesson.date.chapter == :newcomer
    expect is_played_within(first, lesson.call)
    expect lesson.inherited.map(mistake => mistake.year)
      == in_each_life([1, 3, 9, 17, 24], lives_lived)

    expected = first + lesson.inherited.map(mistake => mistake.stroke)
    expect lesson.call.sorted_by(stroke => Int(stroke)) == expected.sorted_by(stroke => Int(stroke))

    // Each mistake is the stroke that was fumbled, and without them it's the first rhythm again.
    fumbled = springs[..11 * lives_lived].filter_map(spring => spring.kept_mistake()?.stroke)
    expect lesson.inherited.map(mistake => lesson.call[mistake.at]) == fumbled
    var bare: List<Stroke> = copy lesson.call
    for mistake in lesson.inherited.sorted_by(mistake => -mistake.at) {
      _ = bare.remove(mistake.at)
    }

    expect bare == first
  }
}

test "no kind of fumble is made twice in a life, and only some are kept" (first: Phrase) {
  whole = line(first)
  for past in 0..10 {
    springs = whole[11 * past..=11 * past + 11]
    expect Set.of(springs.filter_map(spring => spring.fumble?.stroke)).size == 8
    expect springs
        .filter(spring => spring.fumble is not none)
        .map(spring => spring.date.year() - 30 * past)
      == [1, 2, 3, 9, 10, 17, 24, 31]
    expect springs
        .filter_map(spring => spring.kept_mistake())
        .map(mistake => mistake.year - 30 * past)
      == [1, 3, 9, 17, 24, 31]
  }
}

test "a kept mistake is first sown the very next spring" {
  for at in 1..dates.size {
    if dates[at - 1].chapter.outcome == :kept {
      expect dates[at].year() == dates[at - 1].year() + 1
    }
  }
}
