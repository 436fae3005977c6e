// The botany: each beat of a phrase grows one part of a plant.
part proofs/plant

import ./canvas { Canvas, Ink, Point, Side }
import ./flower { Flower }
import ./rhythm { Phrase, Stroke }

// Heights are in rows above the anvil's face. A joint has a branch on each side, and `reach` is how
// many shoots are nearer to the stem on that branch.
pub type Form = stem(length: Int) | shoot(side: Side, reach: Int)

pub data Part { stroke: Stroke, form: Form, joint: Int }

// `top` is the height of the last joint.
pub data Plant { parts: List<Part>, top: Int, flower: Flower }

pub const shoots_per_joint = 6
const shoot_width = 5
const shoot_height = 2

// Where a plant is growing: the height of its last joint, how many shoots that has, and the side
// that its first shoot takes.
pub spec data Tip { joint: Int, shoots: Int, first_side: Side }

pub spec fn tip_after(strokes: [Stroke]) -> Tip {
  claim 0 <= result.shoots <= shoots_per_joint

  stroke = strokes.last() else return Tip { joint: 0, shoots: 0, first_side: :left }
  tip_after(strokes[..strokes.size - 1]).next(stroke)
}

pub spec fn Tip.next(self, stroke: Stroke) -> Tip {
  if stroke == :heavy {
    length = if @shoots == 0 and @joint > 0 { 1 } else { shoot_height }
    Tip { joint: @joint + length, shoots: 0, first_side: opposite(@first_side) }
  } else if @shoots == shoots_per_joint {
    Tip { ..self, joint: @joint + shoot_height, shoots: 1 }
  } else {
    Tip { ..self, shoots: @shoots + 1 }
  }
}

pub spec fn Tip.grows(self, stroke: Stroke, part: Part) -> Bool {
  after = @next(stroke)
  part.stroke == stroke and match part.form {
    :stem(length) => stroke == :heavy and part.joint == @joint and length == after.joint - @joint
    :shoot(side, reach) => stroke != :heavy
      and part.joint == after.joint
      and reach == (after.shoots - 1) / 2
      and (side == @first_side) == (after.shoots % 2 == 1)
  }
}

// Each part's shape and place follow from its stroke and the strokes before it.
pub spec fn are_grown_from(parts: [Part], strokes: [Stroke]) -> Bool {
  parts.size == strokes.size
    and every beat in 0..parts.size { tip_after(strokes[..beat]).grows(strokes[beat], parts[beat]) }
}

// A shoot can be slipped in at the very top, or last on a joint that's neither bare nor full.
pub spec fn has_room_at(strokes: [Stroke], at: Int) -> Bool {
  at == strokes.size
    or (0 <= at < strokes.size
      and strokes[at] == :heavy
      and 0 < tip_after(strokes[..at]).shoots < shoots_per_joint)
}

pub fn grow(phrase: Phrase) -> Plant uses nothing {
  // Every beat grows its own part, and only a heavy one grows stem.
  claim result.parts.size == phrase.size
  claim every beat in 0..phrase.size {
    result.parts[beat].stroke == phrase[beat]
      and (result.parts[beat].form is :stem(_)) == (phrase[beat] == :heavy)
  }

  claim are_grown_from(result.parts, phrase)
  claim flower.of(phrase) returns _ and result.flower == flower.of(phrase)

  var parts = List<Part>(), joint = 0, shoots = 0, first_side = Side.left
  for beat, stroke in phrase {
    invariant tip_after(phrase[..beat]) == Tip { joint, shoots, first_side }

    if stroke == :heavy {
      // The new joint has to clear the shoots below it.
      length = if shoots == 0 and joint > 0 { 1 } else { shoot_height }
      parts.push(Part { stroke, form: :stem(length), joint })
      joint += length
      shoots = 0
      first_side = opposite(first_side)
      continue
    }

    // When a joint is full, the next shoots climb above it on a thin runner.
    if shoots == shoots_per_joint {
      joint += shoot_height
      shoots = 0
    }

    side = if shoots % 2 == 0 { first_side } else { opposite(first_side) }
    parts.push(Part { stroke, form: :shoot(side, shoots / 2), joint })
    shoots += 1
  }

  Plant { parts, top: joint, flower: flower.of(phrase) }
}

fn opposite(side: Side) -> Side {
  if side == :left { :right } else { :left }
}

// Each shoot enters at its lower left, and the next one on the branch leaves from its upper right.
fn shoot_picture(stroke: Stroke) -> List<Text> {
  match stroke {
    :heavy => panic("a heavy stroke grows stem")
    :light => [" ╭─◢◤", "─╯"]
    :rest => [" ╭──╮", "─╯ @╯"]
    :ring => [" ╭─┬─", "─╯▟█▙"]
    :bounce => [" ╭┬─╮", "─╯● ●"]
    :sneeze => [` ╭\|/`, `─╯/|\`]
    :drop => [" ╭──╮", "─╯  Ω"]
    :skid => [" ╭><>", "─╯"]
    :backward => [" ╭O╥╥", "─╯"]
    :thumb => [" ╭▲▲▲", "─╯▼▼"]
    :daydream => [" ╭──╮", "─╯  ♥"]
  }
}

// The color that a stroke's part takes once it has cooled.
pub table temper(stroke: Stroke) -> Ink {
  :heavy    => :ember
  :light    => :verdigris
  :rest     => :blued
  :ring     => :gold
  :bounce   => :coral
  :sneeze   => :violet
  :drop     => :silver
  :skid     => :sky
  :backward => :brass
  :thumb    => :mint
  :daydream => :pink
}

// `inks` has an ink for each part, or none for one that hasn't grown yet.
pub fn Plant.draw(self, edit canvas: Canvas, root: Point, inks: [Ink?]) {
  require inks.size == @parts.size

  var tip = 0
  for beat, part in @parts {
    ink = inks[beat] else continue
    joint = root.moved(0, -part.joint)
    match part.form {
      :stem(length) => {
        if beat == 0 { canvas.write(joint, "┃", ink) }
        canvas.stamp(joint.moved(0, -1), :right, List.filled(length, "┃"), ink)
        tip = part.joint + length
      }
      :shoot(side, reach) => {
        if beat == 0 { canvas.write(joint, "│", ink) }
        if part.joint > tip { canvas.stamp(joint.moved(0, 1), :right, ["│", "│"], ink) }
        tip = part.joint
        if reach == 0 { canvas.reshape(joint, glyph => forked(glyph, side)) }
        foot = joint.moved(side.sign * (1 + reach * shoot_width), -reach)
        canvas.stamp(foot, side, shoot_picture(part.stroke), ink)
      }
    }
  }
}

table forked(stalk: Char, side: Side) -> Char {
  '┃'        | :left  => '┨'
  '┃'        | :right => '┠'
  '┨' or '┠' | _      => '╂'
  '│'        | :left  => '┤'
  '│'        | :right => '├'
  _          | _      => '┼'
}

// The rows that the plant needs, from the anvil's face to the top of its flower.
pub fn Plant.height(self) -> Int { @top + flower.height + 1 }

pub fn Plant.tempered(self) -> List<Ink?> { @parts.map(part => some(temper(part.stroke))) }
