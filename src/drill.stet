// The seed drill along the bottom of a packet. Time runs from left to right, each player has a
// furrow, and each beat leaves one seed.
import ./canvas { Canvas, Point }
import ./plant
import ./score { Beat, Player }

const name_width = 5
const furrow_width = 68

// A long score is sown closer, and a very long one goes on in more furrows.
pub type Drill { pub readonly beats: List<Beat> }
  claim are_passes_in_order(@beats)

pub spec fn are_passes_in_order(beats: [Beat]) -> Bool {
  every later in 0..beats.size {
    every earlier in 0..later { Int(beats[earlier].pass) <= Int(beats[later].pass) }
  }
}

pub fn Drill.new(take beats: List<Beat>) -> Drill {
  proved require are_passes_in_order(beats)

  Drill { beats }
}

// Each pass is set off from the one before by an empty slot.
fn Drill.slot(self, beat: Int) -> Int { beat + Int(@beats[beat].pass) }

fn Drill.slots(self) -> Int { @slot(@beats.size - 1) + 1 }

fn Drill.spacing(self) -> Int {
  if 2 * @slots() <= furrow_width { 2 } else { 1 }
}

pub fn Drill.height(self) -> Int {
  Player.all.size * (@slots() * @spacing()).ceil_div(furrow_width)
}

// How far along the furrows a beat's seed lies, if they were laid end to end.
pub spec fn Drill.distance(self, beat: Int) -> Int {
  if not (0 <= beat < @beats.size) { return 0 }
  slots = @beats.size + Int(@beats[@beats.size - 1].pass)
  (beat + Int(@beats[beat].pass)) * if 2 * slots <= furrow_width { 2 } else { 1 }
}

// A seed's column and row, from the drill's corner. The master has the upper furrow of each pair.
pub spec fn Drill.column(self, beat: Int) -> Int { name_width + @distance(beat) % furrow_width }

pub spec fn Drill.row(self, beat: Int, player: Player) -> Int {
  2 * (@distance(beat) / furrow_width) + if player == :master { 0 } else { 1 }
}

// Each of the first `sown` beats has its own mark in its player's furrow.
pub spec fn Drill.is_shown(self, canvas: Canvas, corner: Point, sown: Int) -> Bool {
  every at, beat in @beats {
    if at < sown {
      canvas.glyph_at(corner.x + @column(at), corner.y + @row(at, beat.player)) == beat.stroke.mark
    }
  }
}

// A later seed is further right or in a lower pair of furrows, so no two blows look simultaneous.
pub proof fn seeds_read_in_order(drill: Drill, earlier: Int, later: Int) {
  require 0 <= earlier < later < drill.beats.size

  claim drill.row(earlier, :apprentice) < drill.row(later, :master)
    or (drill.row(earlier, :master) == drill.row(later, :master)
      and drill.column(earlier) < drill.column(later))
}

// Returns where a beat's seed would lie in this player's furrow.
fn Drill.bed(self, corner: Point, beat: Int, player: Player) -> Point {
  claim result.x == corner.x + @column(beat) and result.y == corner.y + @row(beat, player)

  along = @slot(beat) * @spacing()
  row = Player.all.size * (along / furrow_width) + Int(player)
  corner.moved(name_width + along % furrow_width, row)
}

// Draws the first `sown` beats, and open furrow after them.
pub fn Drill.draw(self, edit canvas: Canvas, corner: Point, names: [Text], sown: Int) {
  claim @is_shown(canvas, corner, sown)

  for row in 0..@height() {
    canvas.write(corner.moved(0, row), names[row % names.size], :iron)
  }

  for at, beat in @beats[..sown] {
    invariant @is_shown(canvas, corner, at)

    canvas.put(@bed(corner, at, beat.player), beat.stroke.mark, plant.temper(beat.stroke))
  }

  // The furrow runs to the edge, so as not to give away whether there will be an echo.
  if sown == @beats.size { return }
  next = @bed(corner, sown, :master)
  open = "╌".repeat(corner.x + name_width + furrow_width - next.x)
  for player in Player.all { canvas.write(next.moved(0, Int(player)), open, :ash) }
}

// Draws the seed of a blow that has just landed, on its way through the ground.
pub fn Drill.draw_falling(self, edit canvas: Canvas, corner: Point, beat: Int) {
  claim if @is_shown(old canvas, corner, beat) { @is_shown(canvas, corner, beat) }

  above = Point { x: @bed(corner, beat, :master).x, y: corner.y - 1 }
  canvas.write_centered(above, " {@beats[beat].stroke.mark} ", :white_hot)
}
