import ./gesture { Phase }
import ./score { Pass }

fn picture(chapter: Chapter, cue: Cue?) -> Text {
  var canvas = Canvas(41, 8)
  floor = Point { x: 20, y: 7 }
  draw_behind(edit canvas, floor, chapter, cue, [:calm, :calm])
  draw_in_front(edit canvas, floor, cue)
  canvas.lines(:plain).join("\n")
}

// Whether there's anything on the anvil's face, at this player's end.
fn has_landed(drawn: Str, player: Player) -> Bool {
  drawn.lines()[4].char_list()[20 + side_of(player).sign * hammer_column] != ' '
}

test "only the player's hammer is drawn on the anvil, and only as a blow lands" {
  beat = Beat { pass: each(Pass.all), at: 0, stroke: each(Stroke.all), player: each(Player.all) }
  phase = each(Phase.all)
  drawn = picture(:gift, Cue { beat, phase })
  landed = Player.all.filter(player => has_landed(drawn, player))
  if phase == :land and beat.stroke != :rest {
    expect landed == [beat.player]
  } else {
    expect landed.is_empty()
  }
}

test "with no color and no sound, each stroke lands differently" {
  pass = each(Pass.all)
  player = each(Player.all)
  landings = Stroke.all.map(stroke => {
    picture(:gift, Cue { beat: Beat { pass, at: 0, stroke, player }, phase: :land })
  })

  expect Set.of(landings).size == Stroke.all.size
}

test "a heavy stroke, a light one and a rest can be told from the lift alone" {
  player = each(Player.all)
  lifts = [Stroke.heavy, Stroke.light, Stroke.rest].map(stroke => {
    picture(:arrival, Cue { beat: Beat { pass: :answer, at: 0, stroke, player }, phase: :lift })
  })

  expect Set.of(lifts).size == 3
}

test "he grows a beard, and takes her place" {
  expect not picture(:arrival, none).contains("WWW")
  expect picture(:first_miss, none).contains("WWW")
  expect name(:last_together, :apprentice) == name(:newcomer, :master)
  expect name(:newcomer, :apprentice) == "Wren"
}
