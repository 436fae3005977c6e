// One spring as a run of frames: what order they come in, and how much has been played by each.
import ./flower { Fullness }
import ./gesture { Phase }
import ./packet { Packet }
import ./score { Beat }

pub type Frame =
  | opening
  | playing(beat: Int, phase: Phase)
  | breathing  // between the call and the answer
  | pondering  // the master looks at a fumble
  | wilting    // a fumble that isn't wanted goes cold
  | blooming(Fullness)
  | finished

// Where a half of a beat comes among the frames. Each pass has one frame before it, and none
// inside.
pub spec fn place_of(packet: Packet, beat: Int, phase: Phase) -> Int {
  pauses = match packet.drill.beats.get(beat)?.pass else :echo {
    :call => 1
    :answer => 2
    :echo => 3
  }

  pauses + 2 * beat + if phase == :land { 1 } else { 0 }
}

pub fn frames(packet: Packet) -> List<Frame> {
  // Every beat of the score, rests and all, is lifted in one frame and lands in the next.
  claim every beat in 0..packet.drill.beats.size {
    result.get(place_of(packet, beat, :lift)) == Frame.playing(beat, :lift)
      and result.get(place_of(packet, beat, :land)) == Frame.playing(beat, :land)
  }

  // Nothing else is played, and nothing is played twice.
  claim every at, frame in result {
    if frame is :playing(beat, phase) {
      0 <= beat < packet.drill.beats.size and at == place_of(packet, beat, phase)
    }
  }

  // A spring opens just once, at its start, and ends on its finished packet.
  claim every at, frame in result { (frame == :opening) == (at == 0) }
  claim result.last() == Frame.finished

  spring = packet.spring
  var made: List<Frame> = [:opening]
  made += playing(packet, :call) + [Frame.breathing] + playing(packet, :answer)
  match spring.date.chapter.outcome {
    :faultless => {}
    :dropped => made += [Frame.pondering, Frame.wilting]
    :kept => made += [Frame.pondering] + playing(packet, :echo)
  }

  for fullness in Fullness.all[..=Int(flower.of(spring.saved()).fullness)] {
    made.push(:blooming(fullness))
  }

  made + [Frame.finished]
}

// How many beats come before a pass, and how many have been played by its end.
spec fn bounds(packet: Packet, pass: score.Pass) -> (Int, Int) {
  answer_start = packet.spring.call.size
  echo_start = answer_start + packet.spring.fumbled().size
  match pass {
    :call => (0, answer_start)
    :answer => (answer_start, echo_start)
    :echo => (echo_start, packet.drill.beats.size)
  }
}

spec fn plays(made: [Frame], from: Int, until: Int) -> Bool {
  made.size == 2 * (until - from) and every at, frame in made {
    frame is :playing(beat, phase) and at == 2 * (beat - from) + if phase == :land { 1 } else { 0 }
  }
}

fn playing(packet: Packet, pass: score.Pass) -> List<Frame> {
  claim plays(result, bounds(packet, pass).0, bounds(packet, pass).1)

  spec from = bounds(packet, pass).0
  spec until = bounds(packet, pass).1

  var made = List<Frame>()
  for at, beat in packet.drill.beats {
    invariant plays(made, from, max(from, min(at, until)))

    if beat.pass == pass { made += [Frame.playing(at, :lift), Frame.playing(at, :land)] }
  }

  made
}

proof fn passes_are_counted(packet: Packet) {
  claim packet.drill.beats.count(beat => beat.pass == :call) == bounds(packet, :call).1
  claim packet.drill.beats.count(beat => beat.pass != :echo) == bounds(packet, :answer).1

  beats = packet.drill.beats
  called = bounds(packet, :call).1
  answered = bounds(packet, :answer).1

  // The passes lie one after another, so counting their beats finds where they end.
  prove every at, beat in beats {
    (beat.pass == :call) == (at < called) and (beat.pass != :echo) == (at < answered)
  }

  prove beats[called..].count(beat => beat.pass == :call) == 0
}

// Returns the beats that have landed by this frame, including one that lands in it.
pub fn landed(packet: Packet, frame: Frame) -> [Beat] {
  claim result == packet.drill.beats[..result.size]
  claim result.size == if frame is :playing(at, :land) { at + 1 } else { seeds_sown(packet, frame) }

  beats = packet.drill.beats[..]
  proof passes_are_counted(packet)
  count = match frame {
    :opening => 0
    :playing(beat, :lift) => beat
    :playing(beat, :land) => beat + 1
    :breathing => beats.count(beat => beat.pass == :call)
    :pondering => beats.count(beat => beat.pass != :echo)
    :wilting | :blooming(_) | :finished => beats.size
  }

  beats[..count]
}

// How many seeds lie in the drill. A blow's seed takes a frame to fall, and a rest's doesn't.
pub spec fn seeds_sown(packet: Packet, frame: Frame) -> Int {
  beats = packet.drill.beats
  match frame {
    :opening => 0
    :playing(at, phase) => if phase == :land and beats.get(at)?.stroke == :rest {
      at + 1
    } else {
      at
    }
    :breathing => packet.spring.call.size
    :pondering => packet.spring.call.size + packet.spring.fumbled().size
    :wilting | :blooming(_) | :finished => beats.size
  }
}
