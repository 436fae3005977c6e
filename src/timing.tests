import ./gesture { Phase }
import ./life { Date }
import ./rhythm { Phrase }
import ./samples { packet_on }

fn first_packet() -> Packet { packet_on(rhythm.heirloom(), life.dates[0]) }

test "every half beat lasts as long as any other" (
  first: Phrase,
  date: Date,
  beat: Int,
  phase: Phase,
  tempo: Tempo,
) {
  expect hold(packet_on(first, date), :playing(beat, phase), tempo)
    == hold(first_packet(), :playing(0, :lift), tempo)
}

test "a beat lasts 400 ms at the usual tempo" {
  shown = first_packet()
  expect hold(shown, :playing(0, :lift), 150) + hold(shown, :playing(0, :land), 150) == 400ms
}

test "a frame that has something to read is held for at least five beats" {
  frame = each(Frame.opening, Frame.pondering, Frame.wilting, Frame.finished)
  expect hold(first_packet(), frame, 60) >= 5s
}
