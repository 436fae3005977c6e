import colors { ColorSupport }
import extra/tui
import ./canvas { Point, Side }
import ./catalog
import ./film { frames, landed }
import ./gesture { Pose }
import ./life { Chapter, Date }
import ./rhythm { Phrase, Stroke }
import ./samples {
  ShortPhrase, packet_on, smiths_in_turn, springs_in_first_life, springs_in_two_lives,
}
import ./viewer { Played }

// A packet of the first life.
fn packet_for(first: Phrase, chapter: Chapter) -> Packet {
  packet_on(first, Date { life: 1, chapter })
}

fn plant_alone(shown: Packet, frame: Frame) -> Canvas {
  var canvas = Canvas(packet.width, shown.height())
  draw_plant(edit canvas, shown, frame, landed(shown, frame))
  canvas
}

// The plant as it's printed, without the smiths, whose hammers can reach in among its shoots.
fn printed_plant(shown: Packet, frame: Frame) -> Text {
  plant_alone(shown, frame).lines(:plain).filter(line => not line.is_blank()).join("\n")
}

test "every frame keeps its border, and never has both hammers on the anvil" (
  first: ShortPhrase,
  date: Date,
) {
  shown = packet_on(first, date)
  var blows = 0
  for frame in frames(shown) {
    lines = draw(shown, frame).lines(:plain)
    expect lines.size == shown.height()
    for line in lines[1..lines.size - 1] {
      expect line.starts_with("║(") or line.starts_with("║)")
      expect line.ends_with("(║") or line.ends_with(")║")
    }

    hammers = lines[shown.root().y].count("━━━")
    expect hammers <= 1
    blows += hammers
  }

  expect blows == shown.drill.beats.count(beat => beat.stroke != :rest)
}

fn expect_score_shown(shown: Packet) {
  beats = score.of(shown.spring).map(beat => Played { player: beat.player, stroke: beat.stroke })
  var seen = List<Played>()
  for frame in frames(shown) {
    sheet = viewer.sheet(draw(shown, frame).lines(:plain))
    landings = sheet.landings()
    expect landings == if frame is :playing(at, :land) { [beats[at]] } else { [] }
    seen += landings

    // A blow's seed is still on its way through the ground as it lands.
    falling = landings.filter(played => played.stroke != :rest)
    expect sheet.seeds() == seen[..seen.size - falling.size]
    expect sheet.text(sheet.anvil + 3, 2, 77).replace("▀", "").trim()
      == rhythm.written(falling.map(played => played.stroke))
  }

  expect seen == beats
}

test "each beat of the score is seen to land, and then lies in its player's furrow" (
  first: ShortPhrase,
  date: Date,
) {
  expect_score_shown(packet_on(first, date))
}

test "rests at either end, fills, and a score that needs more furrows are all seen" {
  first = rhythm.parse(each("..O", "o..", ".!:*v~?^&.", "Oo.".repeat(12)))
  expect_score_shown(packet_for(first, each(Chapter.arrival, Chapter.gift)))
}

// A whole hammer and its arm, on the right. Each picture begins 7 columns from the stem, and ends
// 2 rows below the root. They're written out here so as not to depend on the code that draws them.
table whole_hammer(pose: Pose) -> List<Text> {
  :lowered => ["     ╭──", "     ┃", "    ▀▀▀"]
  :poised  => ["  ▄▄▄", `    \`, `     \──`, "", ""]
  :raised  => ["     ▄▄▄", "      ┃", "      ┃", "      │", "      ╰─", "", ""]
  :struck  => ["▄▄", "██━━━───", "", ""]
}

fn cue_in(shown: Packet, frame: Frame) -> Cue? {
  :playing(at, phase) = frame else return none
  Cue { beat: shown.drill.beats[at], phase }
}

fn hammers_alone(shown: Packet, frame: Frame) -> Canvas {
  var canvas = Canvas(packet.width, shown.height())
  for (player, side) in [(Player.master, Side.left), (Player.apprentice, Side.right)] {
    pose = gesture.pose(player, cue_in(shown, frame))
    foot = shown.root().moved(7 * side.sign, 2)
    picture = whole_hammer(pose)
    head = picture.map(line => {
      Text.from_chars(line.char_list()
        .map(glyph => if glyph is '▀' | '▄' | '█' { glyph } else { ' ' }))
    })

    canvas.stamp(foot, side, picture, :brass)
    canvas.stamp(foot, side, head, if pose == :struck { :white_hot } else { :silver })
  }

  canvas
}

// Returns the spots where `layer` has something, and `seen` has another glyph or another ink.
fn hidden(layer: Canvas, seen: Canvas) -> List<Point> {
  var spots = List<Point>()
  for y, row in layer.rows {
    for x, cell in row {
      if cell.glyph != ' ' and seen.rows[y][x] != cell { spots.push(Point { x, y }) }
    }
  }

  spots
}

test "every frame shows both hammers whole, and the plant wherever no hammer is" (
  first: ShortPhrase,
  date: Date,
) {
  shown = packet_on(first, date)
  for frame in frames(shown) {
    seen = draw(shown, frame)
    hammers = hammers_alone(shown, frame)
    expect hidden(hammers, seen) == []

    covered = hidden(plant_alone(shown, frame), seen)
    expect covered.all(spot => hammers.rows[spot.y][spot.x].glyph != ' ')
  }
}

test "a finished packet shows its whole plant" (first: Phrase) {
  for shown in packet.packets(life.line(first)) {
    expect hidden(plant_alone(shown, :finished), draw(shown, :finished)) == []
  }
}

fn is_strip_empty(shown: Packet, frame: Frame) -> Bool {
  draw(shown, frame).rows[1][2..77].all(cell => cell.glyph == ' ')
}

fn expect_strip_known(shown: Packet) {
  expect shown.has_empty_strip == frames(shown).all(frame => is_strip_empty(shown, frame))
}

// Enough stem to bring most plants near the top of their packets.
type Stems = Int where 0 <= it <= 9

test "a packet has an empty strip just when no frame draws in it" (
  first: ShortPhrase,
  stems: Stems,
  date: Date,
) {
  expect_strip_known(packet_on(List.filled(stems, Stroke.heavy) + first, date))
}

test "a flower reaches the strip unless its plant is short, or a dropped fumble raised the sky" {
  (marks, chapter, is_empty) = each(
    ("OOOOOOO", Chapter.arrival, true),
    ("OOOOOOOO", Chapter.arrival, false),
    ("OOOOOOOO", Chapter.showing_off, false),
    // Spring 1's mistake fills the top joint, so spring 2's fumble climbs a runner before it drops.
    ("OOOOOOOOooooo", Chapter.arrival, false),
    ("OOOOOOOOooooo", Chapter.showing_off, true),
  )
  shown = packet_for(rhythm.parse(marks), chapter)
  expect shown.has_empty_strip == is_empty
  expect_strip_known(shown)
}

// Fails unless the frame has this text, in this ink, from `start` on.
fn expect_written(seen: Canvas, start: Point, text: Str, ink: Ink) {
  cells = seen.rows[start.y][start.x..start.x + text.char_count()]
  expect Text.from_chars(cells.map(cell => cell.glyph)) == text
  expect cells.all(cell => cell.glyph == ' ' or cell.ink == ink)
}

// The eyes that each player should have, the master's first. This goes by the story, and doesn't
// ask the code that chooses faces.
fn expected_eyes(shown: Packet, frame: Frame) -> List<Text> {
  cue = cue_in(shown, frame)
  is_fumbled = cue is some(now)
    and now.beat.pass == :answer
    and shown.spring.fumble is some(slip)
    and (now.beat.at > slip.at or (now.beat.at == slip.at and now.phase == :land))

  var eyes: List<Text> = match frame {
    :opening | :breathing => ["oo", "oo"]
    :pondering => ["--", "><"]
    :playing(_, _) if cue?.beat.pass != :echo => if is_fumbled {
      ["OO", "OO"]
    } else {
      ["oo", "oo"]
    }
    else => if shown.spring.date.chapter.outcome == :dropped { ["--", "oo"] } else { ["^^", "^^"] }
  }

  now = cue else return eyes
  player = Int(now.beat.player)
  if now.beat.pass == :call and now.beat.player == :apprentice { eyes[0] = "··" }
  if now.phase == :land and now.beat.stroke is :sneeze | :thumb | :drop { eyes[player] = "><" }
  if now.phase == :land and now.beat.stroke == :daydream { eyes[player] = "^^" }
  eyes
}

fn expect_smiths_seen(shown: Packet, frame: Frame, seen: Canvas) {
  date = shown.spring.date
  for player, eyes in expected_eyes(shown, frame) {
    pair = eyes.char_list()
    nose = if player == 0 and 18 <= date.chapter.year <= 30 { '=' } else { '.' }
    start = shown.root().moved(if player == 0 { -19 } else { 15 }, -1)
    expect_written(seen, start, "({pair[0]}{nose}{pair[1]})", :paper)
  }

  // Of the people, the anvil and the scenery, only the tip of a smith's hair is ever covered.
  played = landed(shown, frame)
  var backdrop = Canvas(packet.width, shown.height())
  scenery.draw(edit backdrop, shown.floor(), date, played.size)
  smiths.draw_behind(edit backdrop, shown.floor(), date, none, [:calm, :calm])
  for spot in hidden(backdrop, seen) {
    out = (spot.x - shown.root().x).abs()
    up = shown.root().y - spot.y
    is_eye = up == 1 and out is 16 | 18
    is_shoot = plant_alone(shown, frame).rows[spot.y][spot.x] == seen.rows[spot.y][spot.x]
    expect is_eye or (up == 2 and out == 15 and is_shoot)
  }
}

fn expect_word_seen(shown: Packet, frame: Frame, seen: Canvas) {
  Cue { beat, phase: :land } = cue_in(shown, frame) else return
  word = viewer.word_for(beat.stroke)
  center = if beat.player == :master { -8 } else { 8 }
  is_master_resting = beat.player == :master and beat.stroke == :rest
  start = shown.root().moved(center - word.size / 2 + if is_master_resting { 1 } else { 0 }, 2)
  if beat.pass == :call and beat.player == :apprentice {
    expect_written(seen, start, word.lower_ascii(), :ash)
  } else {
    expect_written(seen, start, word, if beat.stroke == :heavy { :yellow_hot } else { :paper })
  }
}

// The poses and the word follow from the stroke, its player and whether it's a fill. The first loop
// checks that this life has every such beat that can be played.
test "no stroke hides a hammer or its own word, whoever plays it, in any spring" {
  album = packet.packets(life.line(rhythm.parse("Oo.!:*v~?^&"))[..springs_in_two_lives])
  beats = album.flat_map(shown => copy shown.drill.beats)
  for stroke in Stroke.all {
    played = beats.filter(beat => beat.stroke == stroke)
    expect played.any(beat => beat.player == :master)
    expect played.any(beat => beat.player == :apprentice and not gesture.is_fill(beat))
    expect played.any(beat => gesture.is_fill(beat)) == (stroke != :rest)
  }

  for shown in album {
    for frame in frames(shown) {
      seen = draw(shown, frame)
      expect hidden(hammers_alone(shown, frame), seen) == []
      expect_word_seen(shown, frame, seen)
    }
  }
}

fn expected_label(album: [Packet], at: Int) -> List<Text> {
  variety = album[at].variety
  var label: List<Text> = [variety.name, variety.latin]
  if album[..at].last_where(earlier => earlier.variety != variety) is some(parent) {
    label += ["a sport of", parent.variety.name, ""]
    kept = album[..at].filter_map(earlier => earlier.spring.kept_mistake())
    for mistake in kept[max(kept.size - 5, 0)..] {
      key = "{mistake.stroke.mark} {catalog.growth(mistake.stroke)}"
      label.push("{key.pad_end(12)}yr {mistake.year}")
    }

    if kept.size > 5 { label.push("and {kept.size - 5} older") }
  } else {
    label += ["an heirloom strain", "", "", "O stem", "o leaf", ". tendril"]
  }

  label.grow_to(11, "")
  label
}

// The panels have their own text and nothing else.
fn expect_panels_seen(album: [Packet], at: Int, frame: Frame, seen: Canvas) {
  shown = album[at]
  spring = shown.spring
  sheet = viewer.sheet(seen.lines(:plain))
  year = 30 * (spring.date.life - 1) + spring.date.chapter.year
  expect sheet.year() == year

  // The label's last row is short, since it may be level with the master's hair.
  expect List.filled_by(10, row => sheet.label(2 + row)) + ["{sheet.text(12, 4, 20).trim_end()}"]
    == expected_label(album, at)

  expect sheet.advice(2) == "HOW TO SOW"
  expect List.filled_by(7, row => sheet.advice(3 + row)).join(" ").trim()
    == catalog.advice(spring.date, spring.call)

  announced = [sheet.advice(10), sheet.advice(11)]
  if frame == :finished and spring.kept_mistake() is some(mistake) {
    next = catalog.variety(spring.saved(), spring.inherited + [mistake])
    expect announced == ["NEXT SPRING", next.name]
  } else {
    expect announced == ["", ""]
  }

  expect sheet.text(sheet.rows.size - 2, 2, 77).trim()
    == staging.caption(shown, frame, landed(shown, frame))
  names = smiths_in_turn[(year - 1) / 30..]
  for row in 0..sheet.rows.size - 2 - (sheet.anvil + 4) {
    expect sheet.text(sheet.anvil + 4 + row, 3, 8) == names[row % 2].pad_end(5)
  }

  // The border and the panels keep their inks too. A falling seed opens the ground.
  expect hidden(shown.blank(), seen).all(spot => spot.y == sheet.anvil + 3 and 7 <= spot.x <= 76)
}

fn expect_nothing_hidden(first: Phrase, date: Date) {
  at = life.dates.find(date) else panic("no such spring")
  album = packet.packets(life.line(first)[..=at])
  shown = album[at]
  for frame in frames(shown) {
    seen = draw(shown, frame)
    expect_smiths_seen(shown, frame, seen)
    expect_word_seen(shown, frame, seen)
    expect_panels_seen(album, at, frame, seen)
  }
}

test "every frame shows both faces, the word for what landed, and the panels" (
  first: ShortPhrase,
  date: Date,
) {
  expect_nothing_hidden(first, date)
}

test "faces, words and panels show beside the widest and lowest plants, all through a life" {
  first = rhythm.parse(each("o o O .", "!:*v~?^&.o*!*!*!*!"))
  expect_nothing_hidden(first, each(life.dates[..springs_in_first_life]))
}

test "faces, words and panels show for every later pair of smiths, beside a wide and low plant" {
  chapter = each(Chapter.growth_spurt, Chapter.last_together, Chapter.newcomer)
  expect_nothing_hidden(rhythm.parse("o o O ."), Date { life: each(2..=10), chapter })
}

// Frames, lines and columns are counted from 1.
fn excerpt(first: Str, chapter: Chapter, frame: Int, line: Int, from: Int, to: Int) -> Text {
  shown = packet_for(rhythm.parse(first), chapter)
  viewer.sheet(draw(shown, frames(shown)[frame - 1]).lines(:plain)).text(line - 1, from - 1, to)
}

test "a hammer that swings among low shoots is in front of them" {
  expect excerpt("o o O .", :first_miss, 11, 13, 29, 31) == "▄▄▄"
  expect excerpt("o o O .", :first_miss, 11, 14, 47, 48) == "▄▄"
  expect excerpt("o.o.o.O", :sitting_down, 24, 13, 29, 31) == "▄▄▄"
  expect excerpt("o.o.o.O", :sitting_down, 24, 13, 49, 51) == "▄▄▄"
  expect excerpt("O...O...", :newcomer, 62, 11, 26, 28) == "▄▄▄"
  expect excerpt("o o O .", :newcomer, 46, 12, 26, 28) == "─┃╮"
}

test "the word for a rest stands beside the master's whole hammer" {
  expect excerpt("O o o O . O o . O", :arrival, 11, 17, 27, 35) == "▀▀▀(rest)"
  expect excerpt("O o o O . O o . O", :newcomer, 19, 17, 27, 35) == "▀▀▀(rest)"
  expect excerpt("X..X..X...X.X...", :arrival, 5, 18, 27, 35) == "▀▀▀(rest)"
}

test "a phrase grows the same plant, whether it's inherited or supplied" (first: ShortPhrase) {
  late = packet_for(first, :spectacles)
  expect printed_plant(packet_for(first, :first_miss), :finished) == printed_plant(late, :finished)

  // Her call in the first spring raises every part of it, before any fumble is added.
  taught = packet_for(late.spring.call, :arrival)
  expect printed_plant(taught, :breathing) == printed_plant(late, :breathing)
}

test "the plant rises a part at a time, and flowers at the end" {
  shown = packet_for(rhythm.parse("Oo."), :arrival)
  expect printed_plant(shown, :playing(0, :lift)) == ""
  expect printed_plant(shown, :playing(0, :land)).count("┃") == 3
  expect not printed_plant(shown, :playing(1, :lift)).contains("◢◤")
  expect printed_plant(shown, :playing(1, :land)).contains("◢◤")
  expect not printed_plant(shown, :playing(2, :lift)).contains("@")
  expect printed_plant(shown, :playing(2, :land)).contains("@")
  expect not printed_plant(shown, :pondering).contains("◉")
  expect printed_plant(shown, :finished).contains("◉")
}

// The plant of the first `count` strokes of a phrase.
fn part_grown(shown: Packet, phrase: Phrase, count: Int) -> List<Text> {
  var canvas = Canvas(packet.width, shown.height())
  inks = List.filled_by(phrase.size, at => if at < count { some(Ink.iron) } else { none })
  plant.grow(phrase).draw(edit canvas, shown.root(), inks)
  canvas.lines(:plain)
}

test "each part of the plant appears as its beat lands, whoever plays it" (
  first: ShortPhrase,
  date: Date,
) {
  shown = packet_on(first, date)
  spring = shown.spring
  var called = 0, is_fumbled = false
  for frame in frames(shown) {
    if frame is :blooming(_) { break }
    if cue_in(shown, frame) is some(now) and now.phase == :land {
      if now.beat.pass == :call { called += 1 }
      if now.beat.pass == :answer and now.beat.at == spring.fumble?.at { is_fumbled = true }
    }

    expect plant_alone(shown, frame).lines(:plain)
      == if is_fumbled {
        part_grown(shown, spring.answer(), called + 1)
      } else {
        part_grown(shown, spring.call, called)
      }
  }

  expect called == spring.call.size and is_fumbled == (spring.fumble is not none)
}

test "a fumble that Maud doesn't like sprouts, and then drops off" (first: ShortPhrase) {
  quarrel = packet_for(first, :quarrel)
  expect printed_plant(quarrel, :pondering) != printed_plant(quarrel, :breathing)
  expect printed_plant(quarrel, :finished) == printed_plant(packet_for(first, :stubble), :finished)
}

test "a finished packet announces the next variety" (first: ShortPhrase) {
  next = packet_for(first, :showing_off).variety.name
  expect draw(packet_for(first, :arrival), :finished).lines(:plain).any(line => line.contains(next))
}

data Coloring { flower: tui.Color, name: tui.Color }

// The colors that a terminal shows on a finished packet.
fn coloring(shown: Packet, palette: ColorSupport) -> Coloring {
  canvas = draw(shown, :finished)
  lines = canvas.lines(palette)
  calyx = viewer.sheet(canvas.lines(:plain)).calyx()
  Coloring {
    flower: viewer.colors_of(lines[calyx])[viewer.stem_column],
    name: viewer.colors_of(lines[2])[4],
  }
}

// Two lives have enough mistakes to go through every hue.
test "each kept mistake changes the color of the flower and then of the name, on any terminal" (
  first: ShortPhrase,
) {
  album = packet.packets(life.line(first)[..springs_in_two_lives])
  for palette in [ColorSupport.ansi16, ColorSupport.ansi256, ColorSupport.true_color] {
    seen = album.map(shown => coloring(shown, palette))
    for at, shown in album {
      expect (seen[at].flower != seen[at].name) == (shown.spring.kept_mistake() is not none)
      if at > 0 { expect seen[at].name == seen[at - 1].flower }
    }
  }
}
