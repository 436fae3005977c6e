// The seed drill along the bottom of a packet. Time runs from left to right, each player has a
// furrow, and each beat leaves one seed.
import ./canvas { Canvas, Point }
import ./plant
import ./score { Beat, Player }

const name_width = 5
const furrow_width = 68

// A long score is sown closer, and a very long one goes on in more furrows.
pub type Drill { pub readonly beats: List<Beat> }

pub fn Drill.new(take beats: List<Beat>) -> Drill { Drill { beats } }

// Each pass is set off from the one before by an empty slot.
fn Drill.slot(self, beat: Int) -> Int { beat + Int(@beats[beat].pass) }

fn Drill.slots(self) -> Int { @slot(@beats.size - 1) + 1 }

fn Drill.spacing(self) -> Int {
  if 2 * @slots() <= furrow_width { 2 } else { 1 }
}

pub fn Drill.height(self) -> Int {
  Player.all.size * (@slots() * @spacing()).ceil_div(furrow_width)
}

// Returns where a beat's seed would lie in this player's furrow.
fn Drill.bed(self, corner: Point, beat: Int, player: Player) -> Point {
  along = @slot(beat) * @spacing()
  row = Player.all.size * (along / furrow_width) + Int(player)
  corner.moved(name_width + along % furrow_width, row)
}

// Draws the first `sown` beats, and open furrow after them.
pub fn Drill.draw(self, edit canvas: Canvas, corner: Point, names: [Text], sown: Int) {
  for row in 0..@height() {
    canvas.write(corner.moved(0, row), names[row % names.size], :iron)
  }

  for at, beat in @beats[..sown] {
    canvas.write(@bed(corner, at, beat.player), "{beat.stroke.mark}", plant.temper(beat.stroke))
  }

  // The furrow runs to the edge, so as not to give away whether there will be an echo.
  if sown == @beats.size { return }
  next = @bed(corner, sown, :master)
  open = "╌".repeat(corner.x + name_width + furrow_width - next.x)
  for player in Player.all { canvas.write(next.moved(0, Int(player)), open, :ash) }
}

// Draws the seed of a blow that has just landed, on its way through the ground.
pub fn Drill.draw_falling(self, edit canvas: Canvas, corner: Point, beat: Int) {
  above = Point { x: @bed(corner, beat, :master).x, y: corner.y - 1 }
  canvas.write_centered(above, " {@beats[beat].stroke.mark} ", :white_hot)
}
