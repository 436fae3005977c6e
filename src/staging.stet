// Chooses each frame's faces and caption. `played` is the beats that have landed by that frame.
import ./film { Frame }
import ./gesture { Face }
import ./packet { Packet }
import ./people
import ./score { Beat }
import ./story

// The master's, and then the apprentice's.
pub fn faces(packet: Packet, frame: Frame, played: [Beat]) -> List<Face> {
  if is_judged(packet, frame) {
    return if packet.spring.date.chapter.outcome == :dropped {
      [:stern, :calm]
    } else {
      [:glad, :glad]
    }
  }

  if frame == :pondering { return [:stern, :wincing] }
  if has_fumbled(packet, played) { [:startled, :startled] } else { [:calm, :calm] }
}

pub fn caption(packet: Packet, frame: Frame, played: [Beat]) -> Text {
  date = packet.spring.date
  if frame == :opening { return story.opening(date) }
  if is_judged(packet, frame) { return story.verdict(date) }
  if packet.spring.fumble is some(slip) and has_fumbled(packet, played) {
    return story.fumbling(people.playing(date, :apprentice).title, slip.stroke)
  }

  if frame is :playing(at, _) and packet.drill.beats[at].pass == :answer {
    return story.answering(date)
  }

  // That leaves the call and the pause after it. frames_telling_of_miss has to agree with this.
  if first_fill(played) is none { story.calling(date) } else { story.filling(date) }
}

// How many of the call's frames have the caption for a missed blow, which the pause after the call
// is timed by. They're the one in which the first fill lands, and both halves of each later beat.
pub fn frames_telling_of_miss(packet: Packet) -> Int? {
  later_beats = packet.spring.call.size - 1 - try first_fill(packet.drill.beats)
  1 + 2 * later_beats
}

// The caption for a missed blow comes as this beat lands, and stays until the answer begins.
fn first_fill(beats: [Beat]) -> Int? { beats.find_where(beat => gesture.is_fill(beat)) }

fn has_fumbled(packet: Packet, played: [Beat]) -> Bool {
  packet.spring.fumble is some(slip)
    and played.any(beat => beat.pass == :answer and beat.at == slip.at)
}

fn is_judged(packet: Packet, frame: Frame) -> Bool {
  match frame {
    :opening | :breathing | :pondering => false
    :playing(at, _) => packet.drill.beats[at].pass == :echo
    :wilting | :blooming(_) | :finished => true
  }
}
