test "each apprentice teaches the next, from a newcomer's spring on" {
  names = ["Maud", "Tam", "Wren", "Ivo", "Nell", "Hob", "Ada", "Kit", "Bess", "Odo", "Jill", "Ned"]
  date = each(life.dates)
  gone = (date.year() - 1) / 30
  expect playing(date, :master).title == names[gone]
  expect playing(date, :apprentice).title == names[gone + 1]
  expect mourned(date)?.title
    == if date.chapter == :newcomer { some(names[gone - 1]) } else { none }
}

test "girls and boys come by turns" {
  for at, person in Person.all { expect (person.sex == :woman) == (at % 2 == 0) }
}
