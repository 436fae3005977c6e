// The botany: each beat of a phrase grows one part of a plant.
import ./canvas { Canvas, Ink, Point, Side }
import ./flower { Flower }
import ./rhythm { Phrase, Stroke }

// Heights are in rows above the anvil's face. A joint has a branch on each side, and `reach` is how
// many shoots are nearer to the stem on that branch.
pub type Form = stem(length: Int) | shoot(side: Side, reach: Int)

pub data Part { stroke: Stroke, form: Form, joint: Int }

// `top` is the height of the last joint.
pub data Plant { parts: List<Part>, top: Int, flower: Flower }

pub const shoots_per_joint = 6
const shoot_width = 5
const shoot_height = 2

// How many columns a plant can spread on each side of its stem.
pub const spread = shoot_width * shoots_per_joint / 2

pub fn grow(phrase: Phrase) -> Plant uses nothing {
  // Every beat grows its own part, and only a heavy one grows stem.
  claim result.parts.size == phrase.size
  claim every beat in 0..phrase.size {
    result.parts[beat].stroke == phrase[beat]
      and (result.parts[beat].form is :stem(_)) == (phrase[beat] == :heavy)
  }

  var parts = List<Part>(), joint = 0, shoots = 0, first_side = Side.left
  for stroke in phrase {
    if stroke == :heavy {
      // The new joint has to clear the shoots below it.
      length = if shoots == 0 and joint > 0 { 1 } else { shoot_height }
      parts.push(Part { stroke, form: :stem(length), joint })
      joint += length
      shoots = 0
      first_side = opposite(first_side)
      continue
    }

    // When a joint is full, the next shoots climb above it on a thin runner.
    if shoots == shoots_per_joint {
      joint += shoot_height
      shoots = 0
    }

    side = if shoots % 2 == 0 { first_side } else { opposite(first_side) }
    parts.push(Part { stroke, form: :shoot(side, shoots / 2), joint })
    shoots += 1
  }

  Plant { parts, top: joint, flower: flower.of(phrase) }
}

fn opposite(side: Side) -> Side {
  if side == :left { :right } else { :left }
}

// Each shoot enters at its lower left, and the next one on the branch leaves from its upper right.
fn shoot_picture(stroke: Stroke) -> List<Text> {
  match stroke {
    :heavy => panic("a heavy stroke grows stem")
    :light => [" ╭─◢◤", "─╯"]
    :rest => [" ╭──╮", "─╯ @╯"]
    :ring => [" ╭─┬─", "─╯▟█▙"]
    :bounce => [" ╭┬─╮", "─╯● ●"]
    :sneeze => [` ╭\|/`, `─╯/|\`]
    :drop => [" ╭──╮", "─╯  Ω"]
    :skid => [" ╭><>", "─╯"]
    :backward => [" ╭O╥╥", "─╯"]
    :thumb => [" ╭▲▲▲", "─╯▼▼"]
    :daydream => [" ╭──╮", "─╯  ♥"]
  }
}

// The color that a stroke's part takes once it has cooled.
pub table temper(stroke: Stroke) -> Ink {
  :heavy    => :ember
  :light    => :verdigris
  :rest     => :blued
  :ring     => :gold
  :bounce   => :coral
  :sneeze   => :violet
  :drop     => :silver
  :skid     => :sky
  :backward => :brass
  :thumb    => :mint
  :daydream => :rose
}

// `inks` has an ink for each part, or none for one that hasn't grown yet.
pub fn Plant.draw(self, edit canvas: Canvas, root: Point, inks: [Ink?]) {
  require inks.size == @parts.size

  var tip = 0
  for beat, part in @parts {
    ink = inks[beat] else continue
    joint = root.moved(0, -part.joint)
    match part.form {
      :stem(length) => {
        if beat == 0 { canvas.write(joint, "┃", ink) }
        canvas.stamp(joint.moved(0, -1), :right, List.filled(length, "┃"), ink)
        tip = part.joint + length
      }
      :shoot(side, reach) => {
        if beat == 0 { canvas.write(joint, "│", ink) }
        if part.joint > tip { canvas.stamp(joint.moved(0, 1), :right, ["│", "│"], ink) }
        tip = part.joint
        if reach == 0 { canvas.reshape(joint, glyph => forked(glyph, side)) }
        foot = joint.moved(side.sign * (1 + reach * shoot_width), -reach)
        canvas.stamp(foot, side, shoot_picture(part.stroke), ink)
      }
    }
  }
}

table forked(stalk: Char, side: Side) -> Char {
  '┃'        | :left  => '┨'
  '┃'        | :right => '┠'
  '┨' or '┠' | _      => '╂'
  '│'        | :left  => '┤'
  '│'        | :right => '├'
  _          | _      => '┼'
}

// The rows that the plant needs, from the anvil's face to the top of its flower.
pub fn Plant.height(self) -> Int { @top + flower.height + 1 }

pub fn Plant.tempered(self) -> List<Ink?> { @parts.map(part => some(temper(part.stroke))) }
