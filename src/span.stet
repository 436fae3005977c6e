// The years that are to be played.
import ./life { Spring }
import ./rhythm { Phrase }

pub const last_year = 301
pub type Year = Int where 1 <= it <= last_year

// Both ends are included.
pub data Span { from: Year, to: Year } where from <= to

pub const first_life = Span { from: 1, to: 31 }

pub Span is Shown {
  fn text(self) -> Text { "{@from}-{@to}" }
}

pub Span is FromText {
  fn read(text: Str) -> Span? {
    (first, last) = text.cut('-')
    from = try year_written(first)
    to = try year_written(last else first)
    if from <= to { Span { from, to } } else { none }
  }
}

fn year_written(digits: Str) -> Year? { Year.of(try digits.parse_digits(10)) }

pub fn Span.has(self, year: Int) -> Bool { @from <= year <= @to }

// The springs with packets on each side of a span that has none.
pub data Gap { earlier: Int, later: Int }

pub fn Span.gap(self) -> Gap? {
  years = life.dates.map(date => date.year())
  if years.any(year => @has(year)) { return none }
  Gap {
    earlier: years.last_where(year => year < @from) else panic("the first year has a packet"),
    later: years.first_where(year => year > @to) else panic("the last year has a packet"),
  }
}

pub type Refusal = malformed | no_packet(Gap)

pub fn Refusal.message(self) -> Text {
  match self {
    // Whatever is wrong with its form, even that it's missing, the message gives the limits.
    :malformed => "--springs takes a year or a rising span from 1 to {last_year}, as in 24 or 5-61"
    :no_packet(gap) => "--springs has no packet in it: the nearest springs with one are {gap.earlier} and {gap.later}"
  }
}

// The whole line is planned whatever the span, so the span can't change a spring.
pub fn Span.springs(self, first: Phrase) -> List<Spring> uses nothing {
  // They're the line's own springs, in order: all of those in the span, and no others.
  claim if life.line(first) returns whole {
    result == whole.filter(spring => @from <= spring.date.year() <= @to)
  }

  life.line(first).filter(spring => @has(spring.date.year()))
}

pub proof fn a_spring_is_the_same_in_every_span(first: Phrase, one: Span, other: Span) {
  claim if one.springs(first) returns these and other.springs(first) returns those {
    every this in these {
      every that in those {
        if this.date.year() == that.date.year() { this == that }
      }
    }
  }

  life.years_rise()
}
