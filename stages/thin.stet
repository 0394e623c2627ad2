// Records which parts of the outlines are within thin tips whose ways part.

import ../geometry/curve { Curve }
import ../geometry/spans { Span, without }
import ./request { Request }
import ./tips { everywhere, tip_at }

// This has the parts of each segment that's in any such tip, by its index.
pub type Thin { parts: Map<Int, List<Part>> }

// A tip goes by its corner's index.
data Part { tip: Int, span: Span }

pub fn Thin.new(request: Request) -> Thin {
  var parts = Map<Int, List<Part>>()
  for corner in 0..request.source.size {
    tip = tip_at(corner, request) else continue
    if not tip.do_ways_part { continue }

    course = request.course_of(corner)
    for step in tip.thin.from.step..=tip.thin.to.step {
      span = tip.thin.span_at(step) else continue
      parts.get_or_insert(course.index_of(step), []).push(Part { tip: corner, span })
    }
  }

  Thin { parts }
}

// Returns true if one tip holds both places. Each is a segment's index and a position on it.
pub fn Thin.holds_both(self, one: (Int, F64), other: (Int, F64)) -> Bool {
  ones = @parts.get(one.0) else return false
  others = @parts.get(other.0) else return false
  ones.any(a => a.holds(one.1) and others.any(b => b.tip == a.tip and b.holds(other.1)))
}

// Returns what's left of a segment's curve without the tips.
pub fn Thin.thick_parts(self, index: Int, curve: Curve) -> List<Curve> {
  var spans: List<Span> = [everywhere]
  for part in @parts.get(index) else [] { spans = without(spans, part.span) }
  spans.map(span => curve.between_positions(max(span.from, 0.0), min(span.to, curve.length)))
}

fn Part.holds(self, position: F64) -> Bool { @span.from <= position <= @span.to }
