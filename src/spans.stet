// Stretches of consecutive serial numbers.

// `end` is the first number that it doesn't have.
pub data Span { start: Int, end: Int } where start < end

pub fn Span.overlap(self, other: Span) -> Span? {
  (start, end) = (max(@start, other.start), min(@end, other.end))
  if start < end { Span { start, end } } else { none }
}

// The same numbers in the fewest spans, in order, so that equal sets of numbers compare equal.
pub fn merged(spans: [Span]) -> List<Span> {
  var apart = List<Span>()
  for span in spans.sorted_by(each => each.start) {
    if edit apart.last() is some(last) and span.start <= last.end {
      last.end = max(last.end, span.end)
    } else {
      apart.push(span)
    }
  }

  apart
}

// The numbers that are in both lists, each of which is merged.
pub fn common(ones: [Span], others: [Span]) -> List<Span> {
  var both = List<Span>(), i = 0, j = 0
  while ones.get(i) is some(one) and others.get(j) is some(other) {
    if one.overlap(other) is some(span) { both.push(span) }
    if one.end < other.end { i += 1 } else { j += 1 }
  }

  both
}
