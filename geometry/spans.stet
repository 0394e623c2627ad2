// Stretches of a curve, as ranges of positions.

pub data Span { from: F64, to: F64 } where from < to

spec fn Span.holds(self, position: F64) -> Bool { @from < position < @to }

// Returns what's left of the spans once a hole is cut in them, in the same order.
pub fn without(spans: [Span], hole: Span) -> List<Span> {
  // Nothing in the hole is left, nothing is added, and nothing clear of the hole is lost.
  claim every left in result { left.to <= hole.from or hole.to <= left.from }
  claim every left in result {
    any span in spans { span.from <= left.from and left.to <= span.to }
  }

  claim every position: F64 {
    if spans.any(span => span.holds(position)) and (position < hole.from or hole.to < position) {
      result.any(left => left.holds(position))
    }
  }

  var kept = List<Span>()
  for span in spans {
    if span.from < hole.from {
      kept.push(Span { from: span.from, to: min(span.to, hole.from) })
    }

    if hole.to < span.to {
      kept.push(Span { from: max(span.from, hole.to), to: span.to })
    }
  }

  kept
}
