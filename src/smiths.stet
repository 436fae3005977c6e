// The anvil, and the people on each side of it as the years change them. Pictures are written as
// they look on the right of the anvil.
import ./canvas { Canvas, Ink, Point, Side }
import ./gesture { Cue, Face, Pose }
import ./life { Chapter, Date, Life }
import ./people { Person, Sex }
import ./rhythm { Stroke }
import ./score { Beat, Player }

// Hair comes in four styles for each person, and `style` chooses among them.
table Age | style: Int | hair_ink: Ink? | nose: Char | beard: Beard {
  child   | 0          | none           | '.'        | :bare
  youth   | 1          | none           | '.'        | :bare
  grown   | 2          | none           | '.'        | :stubble
  proud   | 2          | none           | '.'        | :short
  prime   | 2          | none           | '.'        | :full
  gray    | 3          | :silver        | '.'        | :long
  peering | 3          | :silver        | '='        | :long
  seated  | 3          | :white_hot     | '='        | :in_lap
}

// Maud is first seen before her hair turns. Every later master is already gray.
table age(life: Life, chapter: Chapter, player: Player) -> Age {
  _ | :sitting_down or :last_together       | :master     => :seated
  _ | :spectacles or :gift                  | :master     => :peering
  _ | :newcomer                             | :master     => :gray
  1 | _                                     | :master     => :prime
  _ | _                                     | :master     => :gray
  _ | :arrival or :showing_off or :newcomer | :apprentice => :child
  _ | :growth_spurt or :first_true          | :apprentice => :youth
  _ | :stubble                              | :apprentice => :grown
  _ | :quarrel                              | :apprentice => :proud
  _ | :last_together                        | :apprentice => :gray
  _ | _                                     | :apprentice => :prime
}

// As a child, as a youth, when grown and when old. No woman's is ever the same as a man's.
table hair(person: Person) -> List<Text> {
  :maud => [` ,@,`, ` ,@,`, ` ,@,`, ` ,@,`]
  :tam  => [` \|/`, `,\\|,`, `,www,`, `,___,`]
  :wren => [`§"""§`, `,"""§`, `,"§",`, ` ,§,`]
  :ivo  => [` ///`, `,///,`, `,mmm,`, `,-_-,`]
  :nell => [`§sss§`, `,sss§`, `,sSs,`, ` ,S,`]
  :hob  => [` |||`, `,|||,`, `,nnn,`, `,_n_,`]
  :ada  => [`§===§`, `,===§`, `,=8=,`, ` ,8,`]
  :kit  => [` ^^^`, `,/^\,`, `,/M\,`, `,_^_,`]
  :bess => [`§ccc§`, `,ccc§`, `,c@c,`, ` c@c`]
  :odo  => [` '|'`, `,'|',`, `,uuu,`, `,_u_,`]
  :jill => [`§%%%§`, `,%%%§`, `,%%%,`, ` ,%,`]
  :ned  => [` \\\`, `,\\\,`, `,xxx,`, `,_x_,`]
}

table build(age: Age, sex: Sex) -> Build {
  :child  | _      => :on_crate
  :youth  | _      => :lanky
  :seated | _      => :on_stool
  _       | :woman => :skirted
  _       | :man   => :aproned
}

// The short ones stand on a crate, so every shoulder is at the same height.
table Build | picture: List<Text> {
  skirted   | ["╭▒▒▒╮", " ▓▓▓╯", "▟███▙", " ╝ ╝"]
  on_stool  | ["▟▒▒▒▙", "▒▒▒▒▒", "▒▒╤═╤", "╝╝│ │"]
  on_crate  | ["╭─▓─╮", " ╝ ╝", "┌───┐", "│ ╳ │"]
  lanky     | ["╭─▓─╮", "  ▓ │", " ║ ║", " ╝ ╝"]
  aproned   | ["╭▓▓▓╮", " ▓▓▓╯", " █▀█", "▄█▄█"]
}

table Beard | picture: List<Text> {
  bare      | []
  stubble   | [" :::"]
  short     | [` \w/`]
  full      | [`\WWW/`, ` \W/`]
  long      | [`\WWW/`, `(WWW)`, ` \W/`]
  in_lap    | [`\WWW/`, `(WWW)`]
}

table side_of(player: Player) -> Side {
  :master     => :left
  :apprentice => :right
}

const anvil: List<Text> = ["▀▀▜█████████████▛", "     ▝▜███▛▘", "    ▄▟█████▙▄"]

// These are in columns from the stem.
const hammer_column = 7
const body_column = 15

// Draws what's behind the plant: the anvil, the people and the sparks. `floor` is the last row
// above the ground, under the stem. `faces` has one for each player.
pub fn draw_behind(edit canvas: Canvas, floor: Point, date: Date, cue: Cue?, faces: [Face]) {
  canvas.stamp(floor.moved(-8, 0), :right, anvil, :iron)

  for player in Player.all {
    side = side_of(player)
    acted = if cue is some(now) { gesture.face(player, now) } else { none }
    foot = floor.moved(side.sign * body_column, 0)
    person = people.playing(date, player)
    aged = age(date.life, date.chapter, player)
    draw_body(edit canvas, foot, side, person, aged, acted else faces[Int(player)])
  }

  if cue is some(now) and now.phase == :land { draw_sparks(edit canvas, floor, now.beat) }
}

// Draws what's in front of the plant: the hammers with their arms, and the word for what landed.
pub fn draw_in_front(edit canvas: Canvas, floor: Point, cue: Cue?) {
  for player in Player.all {
    side = side_of(player)
    pose = gesture.pose(player, cue)
    draw_arm(edit canvas, floor.moved(side.sign * hammer_column, 0), side, pose)
  }

  if cue is some(now) and now.phase == :land { draw_sound(edit canvas, floor, now.beat) }
}

fn draw_body(edit canvas: Canvas, foot: Point, side: Side, person: Person, aged: Age, face: Face) {
  canvas.stamp(foot, side, build(aged, person.sex).picture, person.clothes)
  hair_ink = aged.hair_ink else person.hair_ink
  if person.sex == :man {
    beard = aged.beard.picture
    canvas.stamp(foot.moved(0, beard.size - 4), side, beard, hair_ink)
  }

  (left, right) = eyes(face)
  canvas.stamp(foot.moved(0, -4), side, ["({left}{aged.nose}{right})"], :paper)
  canvas.stamp(foot.moved(0, -5), side, [hair(person)[aged.style]], hair_ink)
}

table eyes(face: Face) -> (Char, Char) {
  :calm     => ('o', 'o')
  :glad     => ('^', '^')
  :startled => ('O', 'O')
  :stern    => ('-', '-')
  :wincing  => ('>', '<')
  :absent   => ('·', '·')
}

// Both pictures end at the shoulder's row, except for a hammer that hangs below it.
table arm_and_head(pose: Pose) -> (List<Text>, List<Text>) {
  :lowered => (["     ╭──", "     ┃", ""], ["    ▀▀▀"])
  :poised  => ([`    \`, `     \──`], ["  ▄▄▄", "", ""])
  :raised  => (["      ┃", "      ┃", "      │", "      ╰─"], ["     ▄▄▄", "", "", "", ""])
  :struck  => (["  ━━━───"], ["▄▄", "██"])
}

fn draw_arm(edit canvas: Canvas, floor: Point, side: Side, pose: Pose) {
  foot = floor.moved(0, if pose == :lowered { -1 } else { -3 })
  (arm, head) = arm_and_head(pose)
  canvas.stamp(foot, side, arm, :brass)
  canvas.stamp(foot, side, head, if pose == :struck { :white_hot } else { :silver })
}

table sparks(stroke: Stroke) -> List<Text> {
  :heavy => ["*   ✶   *", ` \  |  /`, "✶ ·    · ✶", ""]
  :light => ["    ·", "  ·    ·", ""]
  :rest  => []
  else   => ["  ?   !", " ~     ~", ""]
}

// The master's beats are filled with no sparks.
fn draw_sparks(edit canvas: Canvas, floor: Point, beat: Beat) {
  if gesture.is_fill(beat) { return }
  side = side_of(beat.player)
  foot = floor.moved(side.sign * (hammer_column - 4), -3)
  canvas.stamp(foot, side, sparks(beat.stroke), :yellow_hot)
}

// Where a word is centered, in columns to the right of the stem. A rest's word shares its row with
// the head of its player's lowered hammer, and has to stand clear of that on both sides.
table word_column(player: Player, stroke: Stroke) -> Int {
  :master     | :rest => -hammer_column
  :master     | _     => -(hammer_column + 1)
  :apprentice | _     => hammer_column + 1
}

// The master's beats are filled as softly as the stroke allows.
fn draw_sound(edit canvas: Canvas, floor: Point, beat: Beat) {
  below_hammer = floor.moved(word_column(beat.player, beat.stroke), -1)
  word = gesture.sound(beat.stroke)
  if gesture.is_fill(beat) {
    canvas.write_centered(below_hammer, word.lower_ascii(), :ash)
    return
  }

  canvas.write_centered(
    below_hammer,
    word,
    if beat.stroke == :heavy { :yellow_hot } else { :paper },
  )
}
