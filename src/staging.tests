import ./life { Date }
import ./samples { ShortPhrase, packet_on }

test "the frames that tell of a missed blow are counted just as they're captioned" (
  first: ShortPhrase,
  date: Date,
) {
  shown = packet_on(first, date)
  frames = film.frames(shown)
  telling =
    frames.filter(frame => caption(shown, frame, film.landed(shown, frame)) == story.filling(date))

  // They're the last of the call, and the pause after it has the same caption.
  pause = frames.find(:breathing) else panic("no pause")
  expect telling == match frames_telling_of_miss(shown) {
    some(count) => frames[pause - count..=pause]
    none => []
  }
}
