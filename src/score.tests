import ./rhythm { Phrase }

fn filled(spring: Spring) -> List<Beat> { call(spring).filter(beat => beat.player == :apprentice) }

test "she misses nothing until the seventeenth spring, and more as she ages" (first: Phrase) {
  var last_count = 0
  for spring in life.lifetime(first) {
    count = filled(spring).size
    if 17 <= spring.chapter.year <= 30 {
      expect count >= max(last_count, 1)
    } else {
      expect count == 0
    }

    expect filled(spring).all(beat => beat.stroke != :rest)
    last_count = count
  }
}

test "she loses her own blows before his, and the last one left is his first mistake" (
  first: Phrase,
) {
  // For each beat of the call, the year when it was his mistake, or none if it was always hers.
  var years = List<Int?>.filled(first.size, none)
  for spring in life.lifetime(first) {
    blows = call(spring).filter(beat => beat.stroke != :rest)
    played = blows.filter(beat => beat.player == :master).map(beat => years[beat.at])
    missed = blows.filter(beat => beat.player == :apprentice).map(beat => years[beat.at])
    expect not missed.has(some(1))
    if played.has(none) { expect missed.all(year => year is none) }
    if spring.chapter == :last_together { expect played == [some(1)] }

    if spring.chapter.outcome == :kept and spring.fumble is some(slip) {
      years.insert(slip.at, spring.chapter.year)
    }
  }
}

test "her last blow is his mistake, even if the first rhythm had the same stroke" {
  // This is the smith's own phrase in spring 2. His first mistake is another `v`, at the end.
  springs = life.lifetime(rhythm.parse("O o o O . v O o . O"))
  expect rhythm.written(springs[1].call) == "O o o O . v O o . O v"

  last = springs[Int(Chapter.last_together)]
  expect rhythm.written(last.call) == "O o o ? O . v O o . : ~ O v &"
  hers = call(last).filter(beat => beat.player == :master and beat.stroke != :rest)
  expect hers.map(beat => beat.at) == [13]
}

test "the master plays a mistake back only when it's kept" (first: Phrase) {
  for spring in life.lifetime(first) {
    played_back = of(spring).filter(beat => beat.pass == :echo)
    expect played_back.all(beat => beat.player == :master)
    match spring.kept_mistake() {
      some(mistake) => expect played_back.any(beat => beat.stroke == mistake.stroke)
      none => expect played_back.is_empty()
    }
  }
}
