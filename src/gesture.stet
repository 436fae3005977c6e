// How a beat is acted, so that it can be read with no sound: the hammer's lift tells what is
// coming, and sparks and a word tell what landed.
import ./rhythm { Stroke }
import ./score { Beat, Player }

// Every beat has these two halves, of equal length.
pub type Phase = lift | land

pub data Cue { beat: Beat, phase: Phase }

pub type Pose = lowered | poised | raised | struck
pub type Face = calm | glad | startled | stern | wincing | absent

// The apprentice is playing one of the master's beats.
pub fn is_fill(beat: Beat) -> Bool { beat.pass == :call and beat.player == :apprentice }

pub fn pose(player: Player, cue: Cue?) -> Pose {
  // A hammer comes down just when its owner has a blow to land.
  claim (result == :struck)
    == (cue is some(now)
      and now.phase == :land
      and now.beat.player == player
      and now.beat.stroke != :rest)

  now = cue else return :lowered
  if now.beat.player != player {
    // When the master misses a beat, that hammer hangs in the air.
    return if is_fill(now.beat) { :poised } else { :lowered }
  }

  swing(now.beat.stroke, now.phase)
}

table swing(stroke: Stroke, phase: Phase) -> Pose {
  :rest  | _     => :lowered
  _      | :land => :struck
  :heavy | :lift => :raised
  _      | :lift => :poised
}

pub proof fn hammers_never_land_together(cue: Cue?) {
  claim not (pose(:master, cue) == :struck and pose(:apprentice, cue) == :struck)
}

// Returns none if this beat leaves the player's face as it was.
pub fn face(player: Player, cue: Cue) -> Face? {
  if cue.beat.player != player {
    return if is_fill(cue.beat) { :absent } else { none }
  }

  if cue.phase == :lift { return none }
  match cue.beat.stroke {
    :sneeze | :thumb | :drop => :wincing
    :daydream => :glad
    else => none
  }
}

pub table sound(stroke: Stroke) -> Str {
  :heavy    => "CLANG"
  :light    => "tink"
  :rest     => "(rest)"
  :ring     => "ding-g-g"
  :bounce   => "ta-tak"
  :sneeze   => "a-choo"
  :drop     => "clunk"
  :skid     => "skrrr"
  :backward => "thok?"
  :thumb    => "ow!"
  :daydream => "sigh"
}
