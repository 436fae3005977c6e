// The anvil, and the people on each side of it as the years change them. Pictures are written as
// they look on the right of the anvil.
import ./canvas { Canvas, Ink, Point, Side }
import ./gesture { Cue, Face, Pose }
import ./life { Chapter }
import ./rhythm { Stroke }
import ./score { Beat, Player }

table Person | title: Str | clothes: Ink {
  maud       | "Maud"     | :violet
  tam        | "Tam"      | :leather
  wren       | "Wren"     | :mint
}

table Look  | person: Person | hair: Str | hair_ink: Ink | nose: Char | build: Build | beard: Beard {
  smith     | :maud          | ` ,@,`    | :iron         | '.'        | :skirted     | :bare
  peering   | :maud          | ` ,@,`    | :silver       | '='        | :skirted     | :bare
  seated    | :maud          | ` ,@,`    | :white_hot    | '='        | :on_stool    | :bare
  boy       | :tam           | ` \|/`    | :ember        | '.'        | :on_crate    | :bare
  youth     | :tam           | `,\\|,`   | :ember        | '.'        | :lanky       | :bare
  stubbled  | :tam           | `,www,`   | :ember        | '.'        | :aproned     | :stubble
  trimmed   | :tam           | `,www,`   | :ember        | '.'        | :aproned     | :short
  bearded   | :tam           | `,www,`   | :ember        | '.'        | :aproned     | :full
  graybeard | :tam           | `,___,`   | :silver       | '.'        | :aproned     | :long
  girl      | :wren          | `§"""§`   | :gold         | '.'        | :on_crate    | :bare
}

// The short ones stand on a crate, so every shoulder is at the same height.
table Build | picture: List<Text> {
  skirted   | ["╭▒▒▒╮", " ▓▓▓╯", "▟███▙", " ╝ ╝"]
  on_stool  | ["▟▒▒▒▙", "▒▒▒▒▒", "▒▒╤═╤", "╝╝│ │"]
  on_crate  | ["╭─▓─╮", " ╝ ╝", "┌───┐", "│ ╳ │"]
  lanky     | ["╭─▓─╮", "  ▓ │", " ║ ║", " ╝ ╝"]
  aproned   | ["╭▓▓▓╮", " ▓▓▓╯", " █▀█", "▄█▄█"]
}

table Beard | picture: List<Text> {
  bare      | []
  stubble   | [" :::"]
  short     | [` \w/`]
  full      | [`\WWW/`, ` \W/`]
  long      | [`\WWW/`, `(WWW)`, ` \W/`]
}

table look(chapter: Chapter, player: Player) -> Look {
  :newcomer                       | :master     => :graybeard
  :sitting_down or :last_together | :master     => :seated
  :spectacles or :gift            | :master     => :peering
  _                               | :master     => :smith
  :arrival or :showing_off        | :apprentice => :boy
  :growth_spurt or :first_true    | :apprentice => :youth
  :stubble                        | :apprentice => :stubbled
  :quarrel                        | :apprentice => :trimmed
  :last_together                  | :apprentice => :graybeard
  :newcomer                       | :apprentice => :girl
  _                               | :apprentice => :bearded
}

pub fn name(chapter: Chapter, player: Player) -> Text { look(chapter, player).person.title }

table side_of(player: Player) -> Side {
  :master     => :left
  :apprentice => :right
}

const anvil: List<Text> = ["▀▀▜█████████████▛", "     ▝▜███▛▘", "    ▄▟█████▙▄"]

// These are in columns from the stem.
const hammer_column = 7
const body_column = 15

// Draws what's behind the plant: the anvil, the people and the sparks. `floor` is the last row
// above the ground, under the stem. `faces` has one for each player.
pub fn draw_behind(edit canvas: Canvas, floor: Point, chapter: Chapter, cue: Cue?, faces: [Face]) {
  canvas.stamp(floor.moved(-8, 0), :right, anvil, :iron)

  for player in Player.all {
    side = side_of(player)
    acted = if cue is some(now) { gesture.face(player, now) } else { none }
    foot = floor.moved(side.sign * body_column, 0)
    draw_body(edit canvas, foot, side, look(chapter, player), acted else faces[Int(player)])
  }

  if cue is some(now) and now.phase == :land { draw_sparks(edit canvas, floor, now.beat) }
}

// Draws what's in front of the plant: the hammers with their arms, and the word for what landed.
pub fn draw_in_front(edit canvas: Canvas, floor: Point, cue: Cue?) {
  for player in Player.all {
    side = side_of(player)
    pose = gesture.pose(player, cue)
    draw_arm(edit canvas, floor.moved(side.sign * hammer_column, 0), side, pose)
  }

  if cue is some(now) and now.phase == :land { draw_sound(edit canvas, floor, now.beat) }
}

fn draw_body(edit canvas: Canvas, foot: Point, side: Side, figure: Look, face: Face) {
  canvas.stamp(foot, side, figure.build.picture, figure.person.clothes)
  beard = figure.beard.picture
  canvas.stamp(foot.moved(0, beard.size - 4), side, beard, figure.hair_ink)
  (left, right) = eyes(face)
  canvas.stamp(foot.moved(0, -4), side, ["({left}{figure.nose}{right})"], :paper)
  canvas.stamp(foot.moved(0, -5), side, ["{figure.hair}"], figure.hair_ink)
}

table eyes(face: Face) -> (Char, Char) {
  :calm     => ('o', 'o')
  :glad     => ('^', '^')
  :startled => ('O', 'O')
  :stern    => ('-', '-')
  :wincing  => ('>', '<')
  :absent   => ('·', '·')
}

// Both pictures end at the shoulder's row, except for a hammer that hangs below it.
table arm_and_head(pose: Pose) -> (List<Text>, List<Text>) {
  :lowered => (["     ╭──", "     ┃", ""], ["    ▀▀▀"])
  :poised  => ([`    \`, `     \──`], ["  ▄▄▄", "", ""])
  :raised  => (["      ┃", "      ┃", "      │", "      ╰─"], ["     ▄▄▄", "", "", "", ""])
  :struck  => (["  ━━━───"], ["▄▄", "██"])
}

fn draw_arm(edit canvas: Canvas, floor: Point, side: Side, pose: Pose) {
  foot = floor.moved(0, if pose == :lowered { -1 } else { -3 })
  (arm, head) = arm_and_head(pose)
  canvas.stamp(foot, side, arm, :brass)
  canvas.stamp(foot, side, head, if pose == :struck { :white_hot } else { :silver })
}

table sparks(stroke: Stroke) -> List<Text> {
  :heavy => ["*   ✶   *", ` \  |  /`, "✶ ·    · ✶", ""]
  :light => ["    ·", "  ·    ·", ""]
  :rest  => []
  else   => ["  ?   !", " ~     ~", ""]
}

// He fills her beats with no sparks.
fn draw_sparks(edit canvas: Canvas, floor: Point, beat: Beat) {
  if gesture.is_fill(beat) { return }
  side = side_of(beat.player)
  foot = floor.moved(side.sign * (hammer_column - 4), -3)
  canvas.stamp(foot, side, sparks(beat.stroke), :yellow_hot)
}

// Where a word is centered, in columns to the right of the stem. A rest's word shares its row with
// the head of its player's lowered hammer, and has to stand clear of that on both sides.
table word_column(player: Player, stroke: Stroke) -> Int {
  :master     | :rest => -hammer_column
  :master     | _     => -(hammer_column + 1)
  :apprentice | _     => hammer_column + 1
}

// He fills her beats as softly as the stroke allows.
fn draw_sound(edit canvas: Canvas, floor: Point, beat: Beat) {
  below_hammer = floor.moved(word_column(beat.player, beat.stroke), -1)
  word = gesture.sound(beat.stroke)
  if gesture.is_fill(beat) {
    canvas.write_centered(below_hammer, word.lower_ascii(), :ash)
    return
  }

  canvas.write_centered(
    below_hammer,
    word,
    if beat.stroke == :heavy { :yellow_hot } else { :paper },
  )
}
