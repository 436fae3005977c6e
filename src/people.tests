import ./samples { smiths_in_turn }

test "each apprentice teaches the next, from a newcomer's spring on" {
  date = each(life.dates)
  gone = (date.year() - 1) / 30
  expect playing(date, :master).title == smiths_in_turn[gone]
  expect playing(date, :apprentice).title == smiths_in_turn[gone + 1]
  expect mourned(date)?.title
    == if date.chapter == :newcomer { some(smiths_in_turn[gone - 1]) } else { none }
}

test "girls and boys come by turns" {
  for at, person in Person.all { expect (person.sex == :woman) == (at % 2 == 0) }
}
