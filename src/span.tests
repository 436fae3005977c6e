expect Span.read("24") == Span { from: 24, to: 24 }
expect Span.read("5-61") == Span { from: 5, to: 61 }
expect Span.read("1-301") == Span { from: 1, to: 301 }
expect Span.read("7-7") == Span { from: 7, to: 7 }

test "a span is read back as it's written" (span: Span) { expect Span.read("{span}") == span }

test "the years go as far as the line does" {
  last = life.dates[life.dates.size - 1].year()
  expect Year.of(last) is not none and Year.of(last + 1) is none
}

test "every span has a packet, or else lies between two neighboring ones" {
  has_packet =
    List.filled_by(302, year => year % 30 is 1 | 2 | 3 | 4 | 9 | 10 | 17 | 18 | 24 | 25 | 0)
  for from in 1..=301 {
    for to in from..=301 {
      gap = Span { from, to }.gap()
      expect (gap is none) == has_packet[from..=to].has(true)
      Gap { earlier, later } = gap else continue
      expect earlier < from and to < later and has_packet[earlier] and has_packet[later]
      expect not has_packet[earlier + 1..later].has(true)
    }
  }
}
