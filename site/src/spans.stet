// Stretches of a text, and what lies in them.
import ./nesting { Quotation }

// A range of cells, in the source or in what's shown.
pub data Span { start: Int, end: Int }

// The same cells, in a slice that begins at `offset`.
pub fn Span.counted_from(self, offset: Int) -> Span {
  Span { start: @start - offset, end: @end - offset }
}

// It takes in each quotation that it touches, and each that those touch.
pub fn grown(take span: Span, quotations: [Quotation]) -> Span {
  for one in quotations + quotations.reversed() {
    if one.start <= span.end and span.start <= one.end {
      span = Span { start: min(span.start, one.start), end: max(span.end, one.end) }
    }
  }

  span
}

// Those of a sorted list whose places are from `start` up to `end`.
pub fn between<T>(items: [T], start: Int, end: Int, place: fn(T) -> Int) -> [T] {
  rest = items[items.partition_point(item => place(item) < start)..]
  rest[..rest.partition_point(item => place(item) < end)]
}
