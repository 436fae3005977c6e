// Draws one frame of a spring, a layer at a time.
import ./canvas { Canvas, Ink }
import ./film { Frame }
import ./flower { Flower }
import ./gesture { Cue }
import ./packet { Packet }
import ./people
import ./plant
import ./scenery
import ./score { Beat, Player }
import ./smiths
import ./staging

pub fn draw(packet: Packet, frame: Frame) -> Canvas {
  // The drill shows the score so far, and nothing is drawn over its seeds.
  claim packet.drill.is_shown(result, packet.drill_corner(), film.seeds_sown(packet, frame))

  date = packet.spring.date
  played = film.landed(packet, frame)
  cue: Cue? = if frame is :playing(at, phase) {
    Cue { beat: packet.drill.beats[at], phase }
  } else {
    none
  }

  var canvas = packet.blank()
  scenery.draw(edit canvas, packet.floor(), date, played.size)
  smiths.draw_behind(edit canvas, packet.floor(), date, cue, staging.faces(packet, frame, played))
  draw_plant(edit canvas, packet, frame, played)
  smiths.draw_in_front(edit canvas, packet.floor(), cue)
  canvas.write_centered(packet.caption_center(), staging.caption(packet, frame, played), :paper)
  if frame == :finished { packet.draw_next_variety(edit canvas) }

  names = Player.all.map(player => "{people.playing(date, player).title}")
  if frame is :playing(at, :land) and played[at].stroke != :rest {
    packet.drill.draw(edit canvas, packet.drill_corner(), names, at)
    packet.drill.draw_falling(edit canvas, packet.drill_corner(), at)
  } else {
    packet.drill.draw(edit canvas, packet.drill_corner(), names, played.size)
  }

  canvas
}

// The call raises the plant red hot, and the answer tempers it a part at a time.
fn draw_plant(edit canvas: Canvas, packet: Packet, frame: Frame, played: [Beat]) {
  spring = packet.spring
  if frame is :blooming(_) | :finished {
    grown = plant.grow(spring.saved())
    grown.draw(edit canvas, packet.root(), grown.tempered())
    bloom = if frame is :blooming(fullness) {
      Flower { ..grown.flower, fullness, ink: :white_hot }
    } else {
      grown.flower
    }

    bloom.draw(edit canvas, packet.root().moved(0, -grown.top))
    return
  }

  // The answer's plant is the call's with one more shoot, so it serves for both.
  grown = plant.grow(spring.answer())
  var inks = List<Ink?>.filled(grown.parts.size, none)
  for order, beat in played {
    is_past_fumble = beat.pass == :call and spring.fumble is some(slip) and beat.at >= slip.at
    cooled = if beat.pass == :call { Ink.red_hot } else { plant.temper(beat.stroke) }
    inks[if is_past_fumble { beat.at + 1 } else { beat.at }] = glow(order, frame) else cooled
  }

  if spring.fumble is some(slip) and frame is :pondering | :wilting {
    inks[slip.at] = if frame == :wilting { Ink.ash } else { Ink.white_hot }
  }

  grown.draw(edit canvas, packet.root(), inks)
}

// A blow's heat fades over these inks, a frame at a time from its landing.
const heats: List<Ink> = [:white_hot, :yellow_hot, :orange_hot]

// Returns none once this beat has cooled. Every beat has, in the frames between passes.
fn glow(beat: Int, frame: Frame) -> Ink? {
  :playing(at, phase) = frame else return none
  frames_since_landing = 2 * (at - beat) + Int(phase) - 1
  heats.get(frames_since_landing)
}
