// One spring as a run of frames: what order they come in, and what each one shows.
import ./canvas { Canvas, Ink }
import ./flower { Flower, Fullness }
import ./gesture { Cue, Face, Phase }
import ./packet { Packet }
import ./people
import ./plant
import ./scenery
import ./score { Beat, Player }
import ./smiths
import ./story

pub type Frame =
  | opening
  | playing(beat: Int, phase: Phase)
  | breathing  // between the call and the answer
  | pondering  // the master looks at a fumble
  | wilting    // a fumble that isn't wanted goes cold
  | blooming(Fullness)
  | finished

// Where a half of a beat comes among the frames. Each pass has one frame before it, and none
// inside.
pub spec fn place_of(packet: Packet, beat: Int, phase: Phase) -> Int {
  pauses = match packet.drill.beats.get(beat)?.pass else :echo {
    :call => 1
    :answer => 2
    :echo => 3
  }

  pauses + 2 * beat + if phase == :land { 1 } else { 0 }
}

pub fn frames(packet: Packet) -> List<Frame> {
  // Every beat of the score, rests and all, is lifted in one frame and lands in the next.
  claim every beat in 0..packet.drill.beats.size {
    result.get(place_of(packet, beat, :lift)) == Frame.playing(beat, :lift)
      and result.get(place_of(packet, beat, :land)) == Frame.playing(beat, :land)
  }

  // Nothing else is played, and nothing is played twice.
  claim every at, frame in result {
    if frame is :playing(beat, phase) {
      0 <= beat < packet.drill.beats.size and at == place_of(packet, beat, phase)
    }
  }

  // A spring opens just once, at its start, and ends on its finished packet.
  claim every at, frame in result { (frame == :opening) == (at == 0) }
  claim result.last() == Frame.finished

  spring = packet.spring
  var made: List<Frame> = [:opening]
  made += playing(packet, :call) + [Frame.breathing] + playing(packet, :answer)
  match spring.date.chapter.outcome {
    :faultless => {}
    :dropped => made += [Frame.pondering, Frame.wilting]
    :kept => made += [Frame.pondering] + playing(packet, :echo)
  }

  for fullness in Fullness.all[..=Int(flower.of(spring.saved()).fullness)] {
    made.push(:blooming(fullness))
  }

  made + [Frame.finished]
}

// How many beats come before a pass, and how many have been played by its end.
spec fn bounds(packet: Packet, pass: score.Pass) -> (Int, Int) {
  answer_start = packet.spring.call.size
  echo_start = answer_start + packet.spring.fumbled().size
  match pass {
    :call => (0, answer_start)
    :answer => (answer_start, echo_start)
    :echo => (echo_start, packet.drill.beats.size)
  }
}

spec fn plays(made: [Frame], from: Int, until: Int) -> Bool {
  made.size == 2 * (until - from) and every at, frame in made {
    frame is :playing(beat, phase) and at == 2 * (beat - from) + if phase == :land { 1 } else { 0 }
  }
}

fn playing(packet: Packet, pass: score.Pass) -> List<Frame> {
  claim plays(result, bounds(packet, pass).0, bounds(packet, pass).1)

  spec from = bounds(packet, pass).0
  spec until = bounds(packet, pass).1

  var made = List<Frame>()
  for at, beat in packet.drill.beats {
    invariant plays(made, from, max(from, min(at, until)))

    if beat.pass == pass { made += [Frame.playing(at, :lift), Frame.playing(at, :land)] }
  }

  made
}

proof fn passes_are_counted(packet: Packet) {
  claim packet.drill.beats.count(beat => beat.pass == :call) == bounds(packet, :call).1
  claim packet.drill.beats.count(beat => beat.pass != :echo) == bounds(packet, :answer).1

  beats = packet.drill.beats
  called = bounds(packet, :call).1
  answered = bounds(packet, :answer).1

  // The passes lie one after another, so counting their beats finds where they end.
  prove every at, beat in beats {
    (beat.pass == :call) == (at < called) and (beat.pass != :echo) == (at < answered)
  }

  prove beats[called..].count(beat => beat.pass == :call) == 0
}

// Returns the beats that have landed by this frame, including one that lands in it.
fn landed(packet: Packet, frame: Frame) -> [Beat] {
  claim result == packet.drill.beats[..result.size]
  claim result.size == if frame is :playing(at, :land) { at + 1 } else { seeds_sown(packet, frame) }

  beats = packet.drill.beats[..]
  proof passes_are_counted(packet)
  count = match frame {
    :opening => 0
    :playing(beat, :lift) => beat
    :playing(beat, :land) => beat + 1
    :breathing => beats.count(beat => beat.pass == :call)
    :pondering => beats.count(beat => beat.pass != :echo)
    :wilting | :blooming(_) | :finished => beats.size
  }

  beats[..count]
}

// How many seeds lie in the drill. A blow's seed takes a frame to fall, and a rest's doesn't.
pub spec fn seeds_sown(packet: Packet, frame: Frame) -> Int {
  beats = packet.drill.beats
  match frame {
    :opening => 0
    :playing(at, phase) => if phase == :land and beats.get(at)?.stroke == :rest {
      at + 1
    } else {
      at
    }
    :breathing => packet.spring.call.size
    :pondering => packet.spring.call.size + packet.spring.fumbled().size
    :wilting | :blooming(_) | :finished => beats.size
  }
}

pub fn draw(packet: Packet, frame: Frame) -> Canvas {
  // The drill shows the score so far, and nothing is drawn over its seeds.
  claim packet.drill.is_shown(result, packet.drill_corner(), seeds_sown(packet, frame))

  date = packet.spring.date
  played = landed(packet, frame)
  cue: Cue? = if frame is :playing(at, phase) {
    Cue { beat: packet.drill.beats[at], phase }
  } else {
    none
  }

  var canvas = packet.blank()
  scenery.draw(edit canvas, packet.floor(), date, played.size)
  smiths.draw_behind(edit canvas, packet.floor(), date, cue, faces(packet, frame, played))
  draw_plant(edit canvas, packet, frame, played)
  smiths.draw_in_front(edit canvas, packet.floor(), cue)
  canvas.write_centered(packet.caption_center(), caption(packet, frame, played), :paper)
  if frame == :finished { packet.draw_next_variety(edit canvas) }

  names = Player.all.map(player => "{people.playing(date, player).title}")
  if frame is :playing(at, :land) and played[at].stroke != :rest {
    packet.drill.draw(edit canvas, packet.drill_corner(), names, at)
    packet.drill.draw_falling(edit canvas, packet.drill_corner(), at)
  } else {
    packet.drill.draw(edit canvas, packet.drill_corner(), names, played.size)
  }

  canvas
}

// The call raises the plant red hot, and the answer tempers it a part at a time.
fn draw_plant(edit canvas: Canvas, packet: Packet, frame: Frame, played: [Beat]) {
  spring = packet.spring
  if frame is :blooming(_) | :finished {
    grown = plant.grow(spring.saved())
    grown.draw(edit canvas, packet.root(), grown.tempered())
    bloom = if frame is :blooming(fullness) {
      Flower { ..grown.flower, fullness, ink: :white_hot }
    } else {
      grown.flower
    }

    bloom.draw(edit canvas, packet.root().moved(0, -grown.top))
    return
  }

  // The answer's plant is the call's with one more shoot, so it serves for both.
  grown = plant.grow(spring.answer())
  var inks = List<Ink?>.filled(grown.parts.size, none)
  for order, beat in played {
    // A blow's heat fades over the frames that follow it.
    age = if frame is :playing(at, phase) { 2 * (at - order) + Int(phase) - 1 } else { glow.size }
    is_past_fumble = beat.pass == :call and spring.fumble is some(slip) and beat.at >= slip.at
    cooled = if beat.pass == :call { Ink.red_hot } else { plant.temper(beat.stroke) }
    inks[if is_past_fumble { beat.at + 1 } else { beat.at }] = glow.get(age) else cooled
  }

  if spring.fumble is some(slip) and frame is :pondering | :wilting {
    inks[slip.at] = if frame == :wilting { Ink.ash } else { Ink.white_hot }
  }

  grown.draw(edit canvas, packet.root(), inks)
}

const glow: List<Ink> = [:white_hot, :yellow_hot, :orange_hot]

// How many of the call's frames tell of a missed blow. That caption comes as the first fill lands,
// and stays until the answer begins.
pub fn frames_telling_of_miss(packet: Packet) -> Int? {
  first_fill = try packet.drill.beats.find_where(beat => gesture.is_fill(beat))
  2 * (packet.spring.call.size - first_fill) - 1
}

fn has_fumbled(packet: Packet, played: [Beat]) -> Bool {
  packet.spring.fumble is some(slip)
    and played.any(beat => beat.pass == :answer and beat.at == slip.at)
}

fn is_judged(packet: Packet, frame: Frame) -> Bool {
  match frame {
    :opening | :breathing | :pondering => false
    :playing(at, _) => packet.drill.beats[at].pass == :echo
    :wilting | :blooming(_) | :finished => true
  }
}

// The master's, and then the apprentice's.
fn faces(packet: Packet, frame: Frame, played: [Beat]) -> List<Face> {
  if is_judged(packet, frame) {
    return if packet.spring.date.chapter.outcome == :dropped {
      [:stern, :calm]
    } else {
      [:glad, :glad]
    }
  }

  if frame == :pondering { return [:stern, :wincing] }
  if has_fumbled(packet, played) { [:startled, :startled] } else { [:calm, :calm] }
}

fn caption(packet: Packet, frame: Frame, played: [Beat]) -> Text {
  date = packet.spring.date
  if frame == :opening { return story.opening(date) }
  if is_judged(packet, frame) { return story.verdict(date) }
  if packet.spring.fumble is some(slip) and has_fumbled(packet, played) {
    return story.fumbling(people.playing(date, :apprentice).title, slip.stroke)
  }

  if frame is :playing(at, _) and packet.drill.beats[at].pass == :answer {
    return story.answering(date)
  }

  if played.any(beat => gesture.is_fill(beat)) { story.filling(date) } else { story.calling(date) }
}
