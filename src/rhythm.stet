// Hammer strokes, the phrases that they make, and how both are written down.
import fnv

// The first three are the strokes that a smith means to play. The rest begin as fumbles.
pub table Stroke | mark: Char | is_odd: Bool {
  heavy          | 'O'        | false
  light          | 'o'        | false
  rest           | '.'        | false
  ring           | '!'        | true
  bounce         | ':'        | true
  sneeze         | '*'        | true
  drop           | 'v'        | true
  skid           | '~'        | true
  backward       | '?'        | true
  thumb          | '^'        | true
  daydream       | '&'        | true
}

pub type Phrase = List<Stroke> where it.any(stroke => stroke != :rest)

pub type Unplayable = no_blow | unknown_mark(Char)

pub fn Unplayable.message(self) -> Text {
  problem = match self {
    :no_blow => "a rhythm needs at least one blow"
    :unknown_mark(mark) if mark.is_unsafe_to_print() => "that isn't a rhythm"
    :unknown_mark(mark) => "'{mark}' isn't a stroke"
  }

  "{problem}: write O for heavy, o for light and . for a rest"
}

// Drummers write X, x and -, so those are understood too.
fn stroke_marked(mark: Char) -> Stroke? {
  match mark {
    'X' => :heavy
    'x' => :light
    '-' => :rest
    else => Stroke.all.first_where(stroke => stroke.mark == mark)
  }
}

// Spaces and bar lines are only there for the reader.
fn is_spacing(mark: Char) -> Bool { mark.is_space() or mark == '|' }

// Whether this could be part of a rhythm.
pub fn is_notation(text: Str) -> Bool {
  text.char_list().all(mark => is_spacing(mark) or stroke_marked(mark) is not none)
}

pub fn parse(text: Str) -> Phrase {
  var strokes = List<Stroke>()
  for mark in text.chars {
    if is_spacing(mark) { continue }
    strokes.push(stroke_marked(mark) else fail Unplayable.unknown_mark(mark))
  }

  Phrase.of(strokes) else fail Unplayable.no_blow
}

pub fn written(strokes: [Stroke]) -> Text { strokes.map(stroke => "{stroke.mark}").join(" ") }

// Everything that looks like chance is drawn from this, so that a rhythm always has the same life.
pub fn seed(strokes: [Stroke]) -> Size { Int(fnv.hash_64(written(strokes).bytes) >> 32) }

// The smith's own phrase, for when nobody supplies one.
pub fn heirloom() -> Phrase {
  [:heavy, :light, :light, :heavy, :rest, :heavy, :light, :rest, :heavy]
}
