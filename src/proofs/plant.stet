// Why a shoot that's slipped in where there's room moves nothing else on the plant.
part of plant

// Past the next stem, the plant grows on as if the shoot weren't there.
proof fn tips_agree(strokes: [Stroke], at: Int, shoot: Stroke, beat: Int) {
  require has_room_at(strokes, at), shoot != :heavy, at < beat <= strokes.size

  spec longer = strokes[..at] + [shoot] + strokes[at..]
  claim tip_after(longer[..beat + 1]) == tip_after(strokes[..beat])

  if beat > at + 1 { tips_agree(strokes, at, shoot, beat - 1) }
}

pub proof fn shoot_moves_nothing(
  strokes: [Stroke],
  at: Int,
  shoot: Stroke,
  parent: [Part],
  child: [Part],
) {
  require has_room_at(strokes, at), shoot != :heavy
  require are_grown_from(parent, strokes)
  require are_grown_from(child, strokes[..at] + [shoot] + strokes[at..])

  claim child.without(at) == parent

  // The parts before the shoot grow from the same strokes, and those after it from the same tips.
  prove every beat in at..parent.size { child[beat + 1] == parent[beat] } by {
    if beat > at { tips_agree(strokes, at, shoot, beat) }
  }
}
