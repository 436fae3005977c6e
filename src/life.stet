// A line of springs, life after life: what is played in each, what is fumbled, and what is handed
// on.
import random
import ./plant { Plant }
import ./rhythm { Phrase, Stroke }

// What comes of the apprentice's answer: it's right, or it has a fumble that is dropped or kept.
pub type Outcome = faultless | dropped | kept

// Every life has these chapters, in these of its own years. The first rhythm decides which mistakes
// are made, and where.
pub table Chapter | year: Int | outcome: Outcome {
  arrival         | 1         | :kept
  showing_off     | 2         | :dropped
  growth_spurt    | 3         | :kept
  first_true      | 4         | :faultless
  stubble         | 9         | :kept
  quarrel         | 10        | :dropped
  first_miss      | 17        | :kept
  spectacles      | 18        | :faultless
  gift            | 24        | :kept
  sitting_down    | 25        | :faultless
  last_together   | 30        | :faultless
  newcomer        | 31        | :kept
}

pub const lives = 10
pub type Life = Int where 1 <= it <= lives

// A newcomer's spring is also the first of the next life, so only the first life has an arrival.
pub data Date { life: Life, chapter: Chapter } where chapter != :arrival or life == 1

// The year when this life's apprentice came.
pub fn Date.first_year(self) -> Int { 1 + 30 * (@life - 1) }

pub fn Date.year(self) -> Int { @first_year() + @chapter.year - 1 }

// Every spring that has a packet, in order.
pub const dates: List<Date> = List.filled_by(1 + 11 * lives, at => {
  if at == 0 {
    Date { life: 1, chapter: :arrival }
  } else {
    Date { life: 1 + (at - 1) / 11, chapter: Chapter.all[1 + (at - 1) % 11] }
  }
})

pub proof fn years_rise() {
  claim every later in 0..dates.size {
    every earlier in 0..later { dates[earlier].year() < dates[later].year() }
  }
}

// An odd stroke, which slips in before beat `at` of the phrase.
pub data Fumble { at: Size, stroke: Stroke } where stroke.is_odd

// `at` is its place in the phrase. Its stroke doesn't tell, since older beats may have it too.
pub data Mistake { stroke: Stroke, year: Int, at: Size }

// `inherited` lists the mistakes that have become part of the call, oldest first.
pub data Spring { date: Date, call: Phrase, fumble: Fumble?, inherited: List<Mistake> }
  where if fumble is some(slip) { slip.at <= call.size }

// What the apprentice plays: the call, with the fumble in it if there is one.
pub spec fn Spring.fumbled(self) -> [Stroke] {
  slip = @fumble else return @call
  @call[..slip.at] + [slip.stroke] + @call[slip.at..]
}

pub fn Spring.answer(self) -> Phrase {
  claim result == @fumbled()

  slip = @fumble else return @call
  @call[..slip.at] + [slip.stroke] + @call[slip.at..]
}

// The phrase that is saved as seed for the next spring.
pub fn Spring.saved(self) -> Phrase {
  // It's this spring's call, with a kept mistake put in and nothing else changed.
  claim if @date.chapter.outcome == :kept and @fumble is some(slip) {
    result == @call[..slip.at] + [slip.stroke] + @call[slip.at..]
  } else {
    result == @call
  }

  claim plain_strokes(result) == plain_strokes(@call)

  if @date.chapter.outcome == :kept { @answer() } else { @call }
}

pub fn Spring.kept_mistake(self) -> Mistake? {
  // A mistake is a fumble that was kept, and every fumble that's kept is one.
  claim (result is not none) == (@date.chapter.outcome == :kept and @fumble is not none)
  claim if result is some(mistake) and @fumble is some(slip) {
    mistake.stroke == slip.stroke and mistake.year == @date.year() and mistake.at == slip.at
  }

  slip = try @fumble
  if @date.chapter.outcome == :kept {
    Mistake { stroke: slip.stroke, year: @date.year(), at: slip.at }
  } else {
    none
  }
}

// The mistake that this life's apprentice made on first coming, once it's part of the call.
pub fn Spring.first_mistake(self) -> Mistake? {
  @inherited.first_where(mistake => mistake.year == @date.first_year())
}

// The mistakes in the saved phrase. A new one moves those that come after it along by a beat.
pub fn Spring.handed_down(self) -> List<Mistake> {
  claim if are_in_place(@inherited, @call) { are_in_place(result, @saved()) }
  claim if are_apart(@inherited) { are_apart(result) }
  claim is_handed_on(self, result)
  claim result.size == @inherited.size + if @kept_mistake() is none { 0 } else { 1 }

  newest = @kept_mistake() else return @inherited
  moved = @inherited.map(mistake => Mistake {
    ..mistake,
    at: if mistake.at < newest.at { mistake.at } else { mistake.at + 1 },
  })

  moved + [newest]
}

spec fn are_in_place(mistakes: [Mistake], phrase: [Stroke]) -> Bool {
  every mistake in mistakes {
    mistake.at < phrase.size and phrase[mistake.at] == mistake.stroke
  }
}

spec fn are_apart(mistakes: [Mistake]) -> Bool {
  every later in 0..mistakes.size {
    every earlier in 0..later { mistakes[earlier].at != mistakes[later].at }
  }
}

// `mistakes` begins with those that the spring inherited, and then any that it kept. Only their
// places in the phrase may have moved.
pub spec fn is_handed_on(spring: Spring, mistakes: [Mistake]) -> Bool {
  count = spring.inherited.size
  if mistakes.size < count { return false }
  has_older = every at in 0..count {
    mistakes[at].stroke == spring.inherited[at].stroke
      and mistakes[at].year == spring.inherited[at].year
  }

  has_older
    and if spring.date.chapter.outcome == :kept and spring.fumble is some(slip) {
      count < mistakes.size
        and mistakes[count].stroke == slip.stroke
        and mistakes[count].year == spring.date.year()
    }
}

spec fn plain_strokes(phrase: [Stroke]) -> [Stroke] { phrase.filter(stroke => not stroke.is_odd) }

pub fn line(first: Phrase) -> List<Spring> uses nothing {
  // The first spring plays the first rhythm, and each later one plays what the last one saved.
  claim result.size == dates.size and result[0].call == first
  claim every later in 1..result.size { result[later].call == result[later - 1].saved() }

  // No mistake that was kept is ever forgotten. Each keeps its entry among the inherited ones, and
  // has a beat of its own.
  claim every later in 0..result.size {
    every earlier in 0..later { is_handed_on(result[earlier], result[later].inherited) }
  }

  claim every spring in result {
    are_apart(spring.inherited) and spring.call.size == first.size + spring.inherited.size
  }

  // The call has each inherited mistake's stroke at that mistake's place.
  claim every spring in result { are_in_place(spring.inherited, spring.call) }

  // However many mistakes join it, the first rhythm is still there, whole and in order.
  claim every spring in result { plain_strokes(spring.call) == plain_strokes(first) }

  // The springs come in order, and each has a fumble unless it's faultless.
  claim every at, spring in result {
    spring.date == dates[at]
      and (spring.fumble is none) == (spring.date.chapter.outcome == :faultless)
  }

  // A fumble only falls where the plant has room for it.
  claim every spring in result {
    if spring.fumble is some(slip) { plant.has_room_at(spring.call, slip.at) }
  }

  var rng = random.new(rhythm.seed(first))
  var unmade = fumbles_for_life(none, edit rng)

  var springs = List<Spring>(), call = first, inherited = List<Mistake>()
  for count, date in dates {
    invariant springs.size == count
    invariant every spring in springs { is_handed_on(spring, inherited) }
    invariant are_apart(inherited) and call.size == first.size + inherited.size
    invariant if count == 0 { call == first } else { springs[0].call == first }

    var fumble: Fumble? = none
    if date.chapter.outcome != :faultless {
      stroke = unmade.pop() else panic("there is an odd stroke for every fumble")
      fumble = Fumble { at: place_for_fumble(call, edit rng), stroke }
      if date.chapter == :newcomer { unmade = fumbles_for_life(stroke, edit rng) }
    }

    spring = Spring { date, call: copy call, fumble, inherited: copy inherited }
    call = spring.saved()
    inherited = spring.handed_down()
    springs.push(spring)
  }

  springs
}

// The kinds of fumble that a life has yet to see. A later life begins with its newcomer's `made`.
fn fumbles_for_life(made: Stroke?, edit rng: random.Rng) -> List<Stroke> {
  var unmade = Stroke.all.filter(stroke => stroke.is_odd and stroke != made)
  rng.shuffle(edit unmade)
  unmade
}

// The child has every part of the parent, with the same shape and in the same place. Its only other
// part is the one that this spring's kept mistake grew.
spec fn descends(child: Plant, parent: Plant, spring: Spring) -> Bool {
  slip = spring.fumble else return child.parts == parent.parts
  if spring.date.chapter.outcome != :kept { return child.parts == parent.parts }
  slip.at < child.parts.size
    and child.parts.without(slip.at) == parent.parts
    and child.parts[slip.at].stroke == slip.stroke
}

// A finished packet shows the plant of the phrase that its spring saves.
pub proof fn each_plant_descends_from_the_last(first: Phrase, at: Int) {
  require 1 <= at < dates.size

  claim if line(first) returns springs
      and springs[at - 1].saved() returns sown
      and springs[at].saved() returns saved
      and plant.grow(sown) returns parent
      and plant.grow(saved) returns child {
    descends(child, parent, springs[at]) and child.flower.family == parent.flower.family
  }

  if line(first) returns springs
      and springs[at - 1].saved() returns sown
      and springs[at].saved() returns saved
      and plant.grow(sown) returns parent
      and plant.grow(saved) returns child {
    if springs[at].date.chapter.outcome == :kept and springs[at].fumble is some(slip) {
      plant.shoot_moves_nothing(sown, slip.at, slip.stroke, parent.parts, child.parts)
    }
  }
}

data Opening { at: Size, shoots: Int }

// A fumble comes last among a joint's shoots, so that nothing that grew before has to move. For
// the same reason, a joint that's bare or full can only take one at the top of the plant. The
// shortest branches are filled first.
fn place_for_fumble(call: [Stroke], edit rng: random.Rng) -> Size {
  claim plant.has_room_at(call, result)

  var openings = List<Opening>(), shoots = 0
  for at, stroke in call {
    invariant shoots > plant.shoots_per_joint or shoots == plant.tip_after(call[..at]).shoots
    invariant every opening in openings { plant.has_room_at(call, opening.at) }

    if stroke != :heavy {
      shoots += 1
      continue
    }

    if 0 < shoots < plant.shoots_per_joint { openings.push(Opening { at, shoots }) }
    shoots = 0
  }

  openings.push(Opening { at: call.size, shoots })
  rng.shuffle(edit openings)
  best = openings.min_by(opening => opening.shoots / 2) else panic("the end is always an opening")
  best.at
}
