// Who plays each beat of a spring. A beat has one player, so two blows can't share one.
import random
import ./life { Chapter, Spring }
import ./rhythm { Stroke }

// The master stands on the left. In the last spring, that's the old apprentice.
pub type Player = master | apprentice

// The echo is the master playing a mistake back.
pub type Pass = call | answer | echo

// `at` is the beat's place in the call during the call, and in the answer after that.
pub data Beat { pass: Pass, at: Size, stroke: Stroke, player: Player }

pub fn of(spring: Spring) -> List<Beat> { call(spring) + answer(spring) + echo(spring) }

fn call(spring: Spring) -> List<Beat> {
  // However much she misses, the whole phrase is played, in order.
  claim result.size == spring.call.size
  claim every at in 0..result.size { result[at].stroke == spring.call[at] }

  missed = missed_blows(spring)
  List.filled_by(spring.call.size, at => {
    player: Player = if missed.has(at) { :apprentice } else { :master }
    Beat { pass: :call, at, stroke: spring.call[at], player }
  })
}

fn answer(spring: Spring) -> List<Beat> {
  phrase = spring.answer()
  List.filled_by(phrase.size, at => Beat {
    pass: :answer,
    at,
    stroke: phrase[at],
    player: :apprentice,
  })
}

// The mistake is played back with the beat on each side of it.
fn echo(spring: Spring) -> List<Beat> {
  slip = spring.fumble else return []
  if spring.chapter.outcome != :kept { return [] }
  answer(spring)
    .filter(beat => (beat.at - slip.at).abs() <= 1)
    .map(beat => Beat { ..beat, pass: :echo, player: :master })
}

// How much she misses of what she can miss. Any share above none is at least one blow.
table percent_missed(chapter: Chapter) -> Int {
  :first_miss    => 1
  :spectacles    => 20
  :gift          => 35
  :sitting_down  => 60
  :last_together => 100
  else           => 0
}

// She loses her own strokes before his, and never loses the first mistake that she kept.
fn missed_blows(spring: Spring) -> Set<Int> {
  dearest = spring.inherited.first() else return Set()
  remembered = spring.call.find(dearest.stroke)
  var blows = List<Int>()
  for at, stroke in spring.call {
    if stroke != :rest and at != remembered { blows.push(at) }
  }

  var rng = random.new(rhythm.seed(spring.call))
  rng.shuffle(edit blows)
  blows.sort_by(at => spring.call[at].is_odd)
  Set.of(blows[..(blows.size * percent_missed(spring.chapter)).ceil_div(100)])
}
