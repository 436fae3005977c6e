import ./rhythm { Stroke }

test "every flower is centered, and stays clear of the shoots beside it" {
  rows = petals(each(Family.all), each(Fullness.all))
  expect rows.size < height
  expect rows.all(row => row.char_count() % 2 == 1 and row.char_count() <= 11)
}

test "a mistake changes the flower's color, and leaves it in the family" (phrase: Phrase) {
  parent = of(phrase)
  child = of(phrase + [Stroke.ring])
  expect child.family == parent.family
  expect child.ink != parent.ink
  expect Int(parent.fullness) <= Int(child.fullness) <= Int(parent.fullness) + 1
}

// Every saved phrase has a mistake, so a plant's height says just where its finished flower ends.
test "a flower with a mistake in it fills its whole height" {
  expect petals(each(Family.all), fullness_with(each(1..=6))).size + 1 == height
}
