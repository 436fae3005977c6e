import ./gesture { Phase }
import ./score { Pass }

fn in_first_life(chapter: Chapter) -> Date { Date { life: 1, chapter } }

fn picture(date: Date, cue: Cue?) -> Text {
  var canvas = Canvas(41, 8)
  floor = Point { x: 20, y: 7 }
  draw_behind(edit canvas, floor, date, cue, [:calm, :calm])
  draw_in_front(edit canvas, floor, cue)
  canvas.lines(:plain).join("\n")
}

// Whether there's anything on the anvil's face, at this player's end.
fn has_landed(drawn: Str, player: Player) -> Bool {
  drawn.lines()[4].char_list()[20 + side_of(player).sign * hammer_column] != ' '
}

test "only the player's hammer is drawn on the anvil, and only as a blow lands" {
  beat = Beat { pass: each(Pass.all), at: 0, stroke: each(Stroke.all), player: each(Player.all) }
  phase = each(Phase.all)
  drawn = picture(in_first_life(:gift), Cue { beat, phase })
  landed = Player.all.filter(player => has_landed(drawn, player))
  if phase == :land and beat.stroke != :rest {
    expect landed == [beat.player]
  } else {
    expect landed.is_empty()
  }
}

test "with no color and no sound, each stroke lands differently" {
  pass = each(Pass.all)
  player = each(Player.all)
  landings = Stroke.all.map(stroke => {
    picture(in_first_life(:gift), Cue { beat: Beat { pass, at: 0, stroke, player }, phase: :land })
  })

  expect Set.of(landings).size == Stroke.all.size
}

test "a heavy stroke, a light one and a rest can be told from the lift alone" {
  player = each(Player.all)
  lifts = [Stroke.heavy, Stroke.light, Stroke.rest].map(stroke => {
    picture(in_first_life(:arrival), Cue {
      beat: Beat { pass: :answer, at: 0, stroke, player },
      phase: :lift,
    })
  })

  expect Set.of(lifts).size == 3
}

test "Tam grows a beard, and takes Maud's place" {
  expect not picture(in_first_life(:arrival), none).contains("WWW")
  expect picture(in_first_life(:first_miss), none).contains("WWW")
  expect people.playing(in_first_life(:last_together), :apprentice)
    == people.playing(in_first_life(:newcomer), :master)
  expect people.playing(in_first_life(:newcomer), :apprentice).title == "Wren"
}

// One of the two, from hair to feet, with no color. The master is turned to face the same way.
fn figure(date: Date, player: Player) -> List<Text> {
  rows = picture(date, none).lines()[2..].map(line => line.char_list())
  var turned = Canvas(5, rows.size)
  if player == :master {
    turned.stamp(Point { x: 4, y: 5 }, :left, rows.map(row => Text.from_chars(row[1..6])), :iron)
    return turned.lines(:plain)
  }

  rows.map(row => Text.from_chars(row[35..40]))
}

test "the two at the anvil never look alike, even by their hair alone" {
  date = each(life.dates)
  expect figure(date, :master)[0] != figure(date, :apprentice)[0]
  expect figure(date, :master)[2..] != figure(date, :apprentice)[2..]
}

test "only men grow beards, and keep them" {
  date = each(life.dates)
  player = each(Player.all)
  drawn = figure(date, player).join("")
  is_man = ["Tam", "Ivo", "Hob", "Kit", "Odo", "Ned"].has(people.playing(date, player).title)
  is_grown = player == :master or 9 <= date.chapter.year <= 30
  expect [":::", `\w/`, "WWW"].any(beard => drawn.contains(beard)) == (is_man and is_grown)
}

test "every master comes to the spectacles and the stool, and every newcomer grows up" {
  date = each(life.dates)
  year = date.chapter.year
  master = figure(date, :master)
  expect (master[1] == "(o=o)") == (18 <= year <= 30)
  expect (master[4] == "▒▒╤═╤") == (25 <= year <= 30)

  apprentice = figure(date, :apprentice)
  expect apprentice[1] == "(o.o)"
  expect (apprentice[5] == "│ ╳ │") == (year is 1 | 2 | 31)
  expect (apprentice[4] == " ║ ║ ") == (year is 3 | 4)
}

test "the new master is the old apprentice, to look at" {
  past = each(1..=10)
  expect figure(Date { life: past, chapter: :newcomer }, :master)
    == figure(Date { life: past, chapter: :last_together }, :apprentice)
}
