// Chooses each frame's faces and caption. `played` is the beats that have landed by that frame.
import ./film { Frame }
import ./gesture { Face }
import ./packet { Packet }
import ./people
import ./score { Beat }
import ./story

// The master's, and then the apprentice's.
pub fn faces(packet: Packet, frame: Frame, played: [Beat]) -> List<Face> {
  if is_judged(packet, frame) {
    return if packet.spring.date.chapter.outcome == :dropped {
      [:stern, :calm]
    } else {
      [:glad, :glad]
    }
  }

  if frame == :pondering { return [:stern, :wincing] }
  if has_fumbled(packet, played) { [:startled, :startled] } else { [:calm, :calm] }
}

pub fn caption(packet: Packet, frame: Frame, played: [Beat]) -> Text {
  date = packet.spring.date
  if frame == :opening { return story.opening(date) }
  if is_judged(packet, frame) { return story.verdict(date) }
  if packet.spring.fumble is some(slip) and has_fumbled(packet, played) {
    return story.fumbling(people.playing(date, :apprentice).title, slip.stroke)
  }

  if frame is :playing(at, _) and packet.drill.beats[at].pass == :answer {
    return story.answering(date)
  }

  if played.any(beat => gesture.is_fill(beat)) { story.filling(date) } else { story.calling(date) }
}

// How many of the call's frames tell of a missed blow. That caption comes as the first fill lands,
// and stays until the answer begins.
pub fn frames_telling_of_miss(packet: Packet) -> Int? {
  first_fill = try packet.drill.beats.find_where(beat => gesture.is_fill(beat))
  2 * (packet.spring.call.size - first_fill) - 1
}

fn has_fumbled(packet: Packet, played: [Beat]) -> Bool {
  packet.spring.fumble is some(slip)
    and played.any(beat => beat.pass == :answer and beat.at == slip.at)
}

fn is_judged(packet: Packet, frame: Frame) -> Bool {
  match frame {
    :opening | :breathing | :pondering => false
    :playing(at, _) => packet.drill.beats[at].pass == :echo
    :wilting | :blooming(_) | :finished => true
  }
}
