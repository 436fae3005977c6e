import ./life { Date, Mistake }
import ./rhythm { Phrase }
import ./viewer

test "every packet is a whole rectangle inside its border" (first: Phrase) {
  for packet in packets(life.line(first)) {
    lines = packet.blank().lines(:plain)
    expect lines.all(line => line.char_count() == 79)
    expect lines[0].starts_with("╔") and lines[0].ends_with("╗")
    expect lines[1..lines.size - 1].all(line => line.starts_with("║") and line.ends_with("║"))
    expect lines[lines.size - 1].starts_with("╚") and lines[lines.size - 1].ends_with("╝")
    expect lines[lines.size - 1].count("❖") == lines[lines.size - 1].count("<❖>")
  }
}

test "a kept mistake gives the next packet a new name, and names its parent" (first: Phrase) {
  made = packets(life.line(first))
  expect Set.of(made.map(packet => packet.variety.name)).size == 51
  for at in 1..made.size {
    last = made[at - 1]
    if last.spring.date.chapter.outcome == :kept {
      label = made[at].blank().lines(:plain)
      expect made[at].variety.name != last.variety.name
      expect label[2].contains(made[at].variety.name) and label[5].contains(last.variety.name)
    } else {
      expect made[at].variety == last.variety
    }
  }
}

test "the label lists the newest five mistakes with their true years, and counts the others" {
  labels = packets(life.line(rhythm.heirloom())).map(made => {
    made.blank().lines(:plain)[2..=12].map(line => viewer.label_in(line.char_list()))
  })

  expect labels[11][9..] == ["! bell      yr 24", ""]
  expect labels[12] == [
    "'Twice Shy'",
    "Incudia geminata",
    "a sport of",
    "'Wrong-End Bell'",
    "",
    "& heart     yr 3",
    "? key       yr 9",
    "^ thorns    yr 17",
    "! bell      yr 24",
    ": cherries  yr 31",
    "and 1 older",
  ]

  last = labels[110]
  expect last[5..10].map(line => line[12..]) == ["yr 271", "yr 273", "yr 279", "yr 287", "yr 294"]
  expect last[10] == "and 45 older"
}

test "names and advice fit their panels" (phrase: Phrase, newest: Mistake?, date: Date) {
  variety = catalog.variety(phrase, if newest is some(mistake) { [mistake] } else { [] })
  expect variety.name.char_count() <= panel_width and variety.latin.char_count() <= panel_width

  lines = wrapped(catalog.advice(date, phrase))
  expect lines.size <= 6 and lines.all(line => line.char_count() <= panel_width)
}
