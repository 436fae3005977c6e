import ./people { Person }
import ./samples { springs_in_two_lives }

fn told(date: Date) -> List<Text> {
  [opening(date), calling(date), filling(date), answering(date), verdict(date)]
}

test "no opening line or verdict is repeated in the first two lives" {
  lines = life.dates[..springs_in_two_lives].flat_map(date => [opening(date), verdict(date)])
  expect Set.of(lines.map(line => nameless(line))).size == lines.size
}

fn nameless(line: Str) -> Text {
  var text = "{line}"
  for person in Person.all { text = text.replace(person.title, "") }
  text
}

test "a caption names nobody but the two at the anvil" {
  date = each(life.dates)
  present = [people.playing(date, :master), people.playing(date, :apprentice)]
  for absent in Person.all.filter(person => not present.has(person)) {
    expect told(date).all(line => not line.contains(absent.title))
  }
}

test "names and pronouns follow the people down the line" {
  expect calling(Date { life: 2, chapter: :showing_off }) == "Tam taps the phrase."
  expect answering(Date { life: 2, chapter: :showing_off }) == "Wren answers."
  expect filling(Date { life: 2, chapter: :gift }).starts_with("He misses a beat. She puts it in")
  expect calling(Date { life: 2, chapter: :newcomer }).starts_with("She teaches him")
  expect opening(Date { life: 3, chapter: :showing_off })
    .starts_with("Ivo has a flower named after his")
  expect filling(Date { life: 3, chapter: :gift }).starts_with("She misses a beat. He puts it in")
  expect opening(Date { life: 3, chapter: :newcomer })
    == "Ivo has worked alone all winter. Today there is a girl in the way."
  expect opening(Date { life: 10, chapter: :newcomer })
    == "Jill has had nobody to argue with all winter. Today there is a boy."
}

test "nothing is said of a woman's beard or chin" {
  date = each(life.dates)
  if people.playing(date, :apprentice).sex == :woman {
    expect told(date).all(line => not line.contains("beard") and not line.contains(" chin"))
  }
}

test "every line of the story fits between the borders" {
  expect told(each(life.dates)).all(line => line.char_count() <= 73)
  expect Stroke.all.all(stroke => not stroke.is_odd or fumbling("Wren", stroke).size <= 73)
}
