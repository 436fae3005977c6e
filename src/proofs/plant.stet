// Why a shoot that's slipped in where there's room moves nothing else on the plant.
part of plant

// Past the next stem, the plant grows on as if the shoot weren't there.
proof fn tips_agree(strokes: [Stroke], at: Int, shoot: Stroke, beat: Int) {
  require has_room_at(strokes, at), shoot != :heavy, at < beat <= strokes.size

  spec longer = strokes[..at] + [shoot] + strokes[at..]
  claim tip_after(longer[..beat + 1]) == tip_after(strokes[..beat])

  prove longer[..beat + 1][..beat] == longer[..beat]
  prove strokes[..beat][..beat - 1] == strokes[..beat - 1]
  if beat == at + 1 {
    prove longer[..at + 1][..at] == strokes[..at]
    prove tip_after(longer[..at + 1]) == tip_after(strokes[..at]).next(shoot)
  } else {
    tips_agree(strokes, at, shoot, beat - 1)
  }
}

pub proof fn shoot_moves_nothing(
  strokes: [Stroke],
  at: Int,
  shoot: Stroke,
  parent: [Part],
  child: [Part],
) {
  require has_room_at(strokes, at), shoot != :heavy
  require are_grown_from(parent, strokes)
  require are_grown_from(child, strokes[..at] + [shoot] + strokes[at..])

  claim child.without(at) == parent

  longer = strokes[..at] + [shoot] + strokes[at..]
  prove every beat in 0..at { child[beat] == parent[beat] } by {
    prove longer[..beat] == strokes[..beat]
  }

  prove every beat in at..parent.size { child[beat + 1] == parent[beat] } by {
    if beat == at {
      prove longer[..at + 1][..at] == strokes[..at]
      prove tip_after(longer[..at + 1]) == tip_after(strokes[..at]).next(shoot)
    } else {
      tips_agree(strokes, at, shoot, beat)
    }
  }
}
