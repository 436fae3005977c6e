import ./gesture { Phase }

test "every half beat lasts as long as any other" (
  beat: Int,
  phase: Phase,
  pause: Int,
  tempo: Tempo,
) {
  expect hold(:playing(beat, phase), pause, tempo) == hold(:playing(0, :lift), usual_pause, tempo)
}

expect hold(:playing(0, :lift), 2, 150) + hold(:playing(0, :land), 2, 150) == 400ms

test "a frame that has something to read is held for at least five beats" {
  frame = each(Frame.opening, Frame.pondering, Frame.wilting, Frame.finished)
  expect hold(frame, usual_pause, 60) >= 5s
}
