// Stretches of a curve, as ranges of positions.

pub data Span { from: F64, to: F64 }

// Returns what's left of the spans once a hole is cut in them, in the same order.
pub fn without(spans: [Span], hole: Span) -> List<Span> {
  var left = List<Span>()
  for span in spans {
    if span.from < hole.from {
      left.push(Span { from: span.from, to: min(span.to, hole.from) })
    }

    if hole.to < span.to {
      left.push(Span { from: max(span.from, hole.to), to: span.to })
    }
  }

  left
}
