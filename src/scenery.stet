// What stands behind the smiths: the forge, a pear tree that keeps count of the years, and at the
// end of each life, the master's stool.
import ./canvas { Canvas, Point }
import ./life { Date }
import ./people

const hearth: List<Text> = ["▄▄▄▄▄▄▄", "█     █", "█     █", "█▀█▀█▀█"]
const flames: List<List<Text>> = [[" ( )", "(()))"], ["  ) (", "((())"]]

data Tree { wood: List<Text>, blossom: List<Text> }

// Both pictures end at the ground.
table tree(year: Int) -> Tree {
  1..=2  => Tree { wood: ["     │"], blossom: ["     ✿", ""] }
  3..=8  => Tree { wood: [`    \│/`, "     │"], blossom: ["   ✿ ✿ ✿", "", ""] }
  9..=20 => Tree {
    wood: [`   \ │ /`, `    \┃/`, "     ┃"],
    blossom: ["   ✿ ✿ ✿", " ✿  ✿ ✿  ✿", "", ""],
  }
  else   => Tree {
    wood: [` \_\ ┃ /_/`, `    \┃/`, "    ▗█▖"],
    blossom: ["   ✿ ✿ ✿", " ✿ ✿ ✿ ✿ ✿", "✿   ✿ ✿   ✿", "", " ·       ·"],
  }
}

// `floor` is the last row above the ground, under the stem. The fire leaps as each beat passes.
pub fn draw(edit canvas: Canvas, floor: Point, date: Date, beats_played: Size) {
  forge = floor.moved(-36, 0)
  canvas.stamp(forge, :right, hearth, :ash)
  canvas.stamp(forge.moved(1, -1), :right, flames[beats_played % flames.size], :orange_hot)

  pear = tree(date.year())
  canvas.stamp(floor.moved(24, 0), :right, pear.wood, :leather)
  canvas.stamp(floor.moved(24, 0), :right, pear.blossom, :blossom)

  // The old master's shawl or coat is folded on the stool, with the hammer on top.
  if people.mourned(date) is some(master) {
    stool = floor.moved(-27, 0)
    canvas.stamp(stool, :right, ["╤═══╤", "│   │"], :leather)
    canvas.stamp(stool.moved(0, -2), :right, ["▒▒▒▒▒"], master.clothes)
    canvas.stamp(stool.moved(0, -3), :right, ["▄▄___"], :silver)
  }
}
