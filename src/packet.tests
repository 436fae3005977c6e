import ./life { Chapter, Mistake }
import ./rhythm { Phrase }

test "every packet is a whole rectangle inside its border" (first: Phrase) {
  for packet in packets(life.line(first)[..12]) {
    lines = packet.blank().lines(:plain)
    expect lines.all(line => line.char_count() == 79)
    expect lines[0].starts_with("╔") and lines[0].ends_with("╗")
    expect lines[1..lines.size - 1].all(line => line.starts_with("║") and line.ends_with("║"))
    expect lines[lines.size - 1].starts_with("╚") and lines[lines.size - 1].ends_with("╝")
    expect lines[lines.size - 1].count("❖") == lines[lines.size - 1].count("<❖>")
  }
}

test "a kept mistake gives the next packet a new name, and names its parent" (first: Phrase) {
  made = packets(life.line(first)[..12])
  expect Set.of(made.map(packet => packet.variety.name)).size == 6
  for at in 1..made.size {
    last = made[at - 1]
    if last.spring.date.chapter.outcome == :kept {
      label = made[at].blank().lines(:plain)
      expect made[at].variety.name != last.variety.name
      expect label[2].contains(made[at].variety.name) and label[5].contains(last.variety.name)
    } else {
      expect made[at].variety == last.variety
    }
  }
}

test "names and advice fit their panels" (phrase: Phrase, newest: Mistake?, chapter: Chapter) {
  variety = catalog.variety(phrase, newest)
  expect variety.name.char_count() <= panel_width and variety.latin.char_count() <= panel_width

  lines = wrapped(catalog.advice(chapter, phrase))
  expect lines.size <= 6 and lines.all(line => line.char_count() <= panel_width)
}
