import ./rhythm { Phrase }

fn filled(spring: Spring) -> List<Beat> { call(spring).filter(beat => beat.player == :apprentice) }

test "a master misses nothing until year 17 of a life, and more with age" (first: Phrase) {
  var last_count = 0
  for spring in life.line(first) {
    count = filled(spring).size
    if 17 <= spring.date.chapter.year <= 30 {
      expect count >= max(last_count, 1)
    } else {
      expect count == 0
    }

    expect filled(spring).all(beat => beat.stroke != :rest)
    last_count = count
  }
}

test "a master loses the apprentice's mistakes last, and never the first of them" (first: Phrase) {
  // For each beat of the call, the year of this life when it was the apprentice's mistake, or none
  // if the master has always had it.
  var years = List<Int?>.filled(first.size, none)
  for spring in life.line(first) {
    blows = call(spring).filter(beat => beat.stroke != :rest)
    played = blows.filter(beat => beat.player == :master).map(beat => years[beat.at])
    missed = blows.filter(beat => beat.player == :apprentice).map(beat => years[beat.at])
    expect not missed.has(some(1))
    if played.has(none) { expect missed.all(year => year is none) }
    if spring.date.chapter == :last_together { expect played == [some(1)] }

    is_new_life = spring.date.chapter == :newcomer
    if is_new_life { years = List<Int?>.filled(years.size, none) }
    if spring.date.chapter.outcome == :kept and spring.fumble is some(slip) {
      years.insert(slip.at, if is_new_life { 1 } else { spring.date.chapter.year })
    }
  }
}

test "Maud's last blow is Tam's mistake, even if the first rhythm had the same stroke" {
  // This is the smith's own phrase in spring 2. His first mistake is another `v`, at the end.
  springs = life.line(rhythm.parse("O o o O . v O o . O"))
  expect rhythm.written(springs[1].call) == "O o o O . v O o . O v"

  last = springs[Int(Chapter.last_together)]
  expect rhythm.written(last.call) == "O o o ? O . v O o . : ~ O v &"
  hers = call(last).filter(beat => beat.player == :master and beat.stroke != :rest)
  expect hers.map(beat => beat.at) == [13]
}

test "every master misses the same shares, of all the blows but one" (first: Phrase) {
  percents = Map.of_pairs([(17, 1), (18, 20), (24, 35), (25, 60), (0, 100)])
  for spring in life.line(first) {
    others = spring.call.count(stroke => stroke != :rest) - 1
    percent = percents.get(spring.date.year() % 30) else 0
    expect filled(spring).size == (others * percent).ceil_div(100)
  }
}

test "the master plays a mistake back only when it's kept" (first: Phrase) {
  for spring in life.line(first) {
    played_back = of(spring).filter(beat => beat.pass == :echo)
    expect played_back.all(beat => beat.player == :master)
    match spring.kept_mistake() {
      some(mistake) => expect played_back.any(beat => beat.stroke == mistake.stroke)
      none => expect played_back.is_empty()
    }
  }
}
