// Who plays each beat of a spring. A beat has one player, so two blows can't share one.
import random
import ./life { Chapter, Spring }
import ./rhythm { Stroke }

// The master stands on the left. From a newcomer's spring on, that's the old apprentice.
pub type Player = master | apprentice

// The echo is the master playing a mistake back.
pub type Pass = call | answer | echo

// `at` is the beat's place in the call during the call, and in the answer after that.
pub data Beat { pass: Pass, at: Size, stroke: Stroke, player: Player }

// The whole call comes first, and then the apprentice's whole answer. If a fumble is kept, the
// master then plays it back, with nothing but its neighbors.
pub spec fn is_score_of(beats: [Beat], spring: Spring) -> Bool {
  answered = spring.fumbled()
  answer_start = spring.call.size
  echo_start = answer_start + answered.size
  if beats.size < echo_start { return false }

  is_called = every at in 0..answer_start {
    beats[at].pass == :call and beats[at].at == at and beats[at].stroke == spring.call[at]
  }

  is_answered = every at in answer_start..echo_start {
    beats[at].pass == :answer
      and beats[at].at == at - answer_start
      and beats[at].stroke == answered[at - answer_start]
      and beats[at].player == :apprentice
  }

  is_called and is_answered and is_echo_of(beats[echo_start..], spring)
}

pub spec fn is_echo_of(beats: [Beat], spring: Spring) -> Bool {
  slip = spring.fumble else return beats.size == 0
  if spring.date.chapter.outcome != :kept { return beats.size == 0 }
  from = max(slip.at - 1, 0)
  until = min(slip.at + 2, spring.fumbled().size)
  beats.size == until - from and every at, beat in beats {
    beat.pass == :echo
      and beat.at == from + at
      and beat.stroke == spring.fumbled()[from + at]
      and beat.player == :master
  }
}

pub fn of(spring: Spring) -> List<Beat> {
  claim is_score_of(result, spring)

  // The apprentice plays every beat of the call that the master misses, and no other.
  claim every at in 0..spring.call.size {
    result[at].player
      == if missed_blows(spring).has(at) { Player.apprentice } else { Player.master }
  }

  // The apprentice never takes a beat before year 17 of a life, nor a rest, nor as a newcomer.
  claim every at in 0..spring.call.size {
    if result[at].player == :apprentice {
      17 <= spring.date.chapter.year <= 30 and result[at].stroke != :rest
    }
  }

  // The master always plays this apprentice's first mistake.
  claim every at in 0..spring.call.size {
    if spring.first_mistake()?.at == at { result[at].player == :master }
  }

  call(spring) + answer(spring) + echo(spring)
}

fn call(spring: Spring) -> List<Beat> {
  // However much the master misses, the whole phrase is played, in order.
  claim result.size == spring.call.size
  claim every at in 0..result.size { result[at].stroke == spring.call[at] }

  missed = missed_blows(spring)
  List.filled_by(spring.call.size, at => {
    player: Player = if missed.has(at) { :apprentice } else { :master }
    Beat { pass: :call, at, stroke: spring.call[at], player }
  })
}

fn answer(spring: Spring) -> List<Beat> {
  phrase = spring.answer()
  List.filled_by(phrase.size, at => Beat {
    pass: :answer,
    at,
    stroke: phrase[at],
    player: :apprentice,
  })
}

// The mistake is played back with the beat on each side of it.
fn echo(spring: Spring) -> List<Beat> {
  claim is_echo_of(result, spring)

  slip = spring.fumble else return []
  if spring.date.chapter.outcome != :kept { return [] }
  answered = answer(spring)
  answered[max(slip.at - 1, 0)..min(slip.at + 2, answered.size)].map(beat => Beat {
    ..beat,
    pass: :echo,
    player: :master,
  })
}

// How much the master misses of what can be missed. Any share above none is at least one blow.
table percent_missed(chapter: Chapter) -> Int {
  :first_miss    => 1
  :spectacles    => 20
  :gift          => 35
  :sitting_down  => 60
  :last_together => 100
  else           => 0
}

// The master loses this apprentice's mistakes last, and never loses the first of them.
fn missed_blows(spring: Spring) -> Set<Int> {
  claim every at in result { 0 <= at < spring.call.size and spring.call[at] != :rest }
  claim if not (17 <= spring.date.chapter.year <= 30) { result.is_empty() }
  claim if spring.first_mistake() is some(dearest) { not result.has(dearest.at) }

  dearest = spring.first_mistake() else return Set()
  var blows = List<Int>()
  for at, stroke in spring.call {
    invariant every blow in blows {
      0 <= blow < at and spring.call[blow] != :rest and blow != dearest.at
    }

    if stroke != :rest and at != dearest.at { blows.push(at) }
  }

  var rng = random.new(rhythm.seed(spring.call))
  rng.shuffle(edit blows)
  blows.sort_by(
    at => spring.inherited.any(mistake => mistake.at == at and mistake.year >= dearest.year)
  )
  Set.of(blows[..(blows.size * percent_missed(spring.date.chapter)).ceil_div(100)])
}
