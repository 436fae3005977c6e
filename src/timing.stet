// How long each frame is held on a terminal.
import ./film { Frame }
import ./gesture
import ./packet { Packet }
import ./staging

// In beats a minute.
pub type Tempo = Int where it >= 1, "has to be at least 1"

// Half a beat at a tempo of 1, when a beat takes a whole minute.
const slowest_half_beat = 30s

// Both halves of every beat, played or rested, last equally long. The other frames are held for
// long enough to read them.
pub fn hold(shown: Packet, frame: Frame, tempo: Tempo) -> Duration {
  half_beats = match frame {
    :playing(_, _) => 1
    :breathing => pause_after_call(shown)
    :blooming(_) => 2
    :wilting => 10
    :pondering => 12
    :opening => 16
    :finished => 30
  }

  slowest_half_beat * half_beats / tempo
}

// These are in half beats.
const usual_pause = 2
const time_to_read_miss = 12

// The half beats from the landing of one of the call's beats to the start of the answer.
spec fn time_until_answer(shown: Packet, beat: Int, pause: Int) -> Int {
  last_landing = film.place_of(shown, shown.spring.call.size - 1, :land)
  last_landing - film.place_of(shown, beat, :land) + 1 + pause
}

// The half beats between the call and the answer.
pub fn pause_after_call(shown: Packet) -> Int {
  // It's one beat, or else just enough to leave six from the first missed blow to the answer.
  claim result >= 2
  claim if shown.drill.beats.find_where(beat => gesture.is_fill(beat)) is some(missed) {
    time_until_answer(shown, missed, result) >= 12
      and (result == 2 or time_until_answer(shown, missed, result) == 12)
  } else {
    result == 2
  }

  told = staging.frames_telling_of_miss(shown) else return usual_pause
  max(usual_pause, time_to_read_miss - told)
}
