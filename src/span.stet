// The years that are to be played.
import ./life { Spring }
import ./rhythm { Phrase }

pub type Year = Int where 1 <= it <= 301

// Both ends are included.
pub data Span { from: Year, to: Year } where from <= to

pub const first_life = Span { from: 1, to: 31 }

pub Span is Shown {
  fn text(self) -> Text { "{@from}-{@to}" }
}

pub Span is FromText {
  fn read(text: Str) -> Span? {
    (first, last) = text.cut('-')
    from = try year_written(first)
    to = try year_written(last else first)
    if from <= to { Span { from, to } } else { none }
  }
}

fn year_written(digits: Str) -> Year? { Year.of(try digits.parse_digits(10)) }

pub fn Span.has(self, year: Int) -> Bool { @from <= year <= @to }

// The springs with packets on each side of a span that has none.
pub data Gap { earlier: Int, later: Int }

pub fn Span.gap(self) -> Gap? {
  years = life.dates.map(date => date.year())
  if years.any(year => @has(year)) { return none }
  Gap {
    earlier: years.last_where(year => year < @from) else panic("the first year has a packet"),
    later: years.first_where(year => year > @to) else panic("the last year has a packet"),
  }
}

// The whole line is planned whatever the span, so the span can't change a spring.
pub fn Span.springs(self, first: Phrase) -> List<Spring> uses nothing {
  life.line(first).filter(spring => @has(spring.date.year()))
}
