// Records which parts of the outlines are within thin tips whose ways part.

import ../geometry/curve { Curve }
import ../geometry/plane { distance }
import ../geometry/spans { Span, without }
import ./request { Request }
import ./tips { Tip, Tips, everywhere }

pub type Thin {
  parts: Map<Int, List<Part>>,  // These are by the index of each segment that has any.
  pub readonly has_loop: Bool,  // A way comes back to its own tip, so either side may seem inner.
}

// A tip goes by its corner's index.
data Part { tip: Int, span: Span }

pub fn Thin.new(tips: Tips, request: Request) -> Thin {
  proved require tips.are_on(request)

  var parts = Map<Int, List<Part>>(), has_loop = false
  for (corner, tip) in tips.found {
    if not tip.do_ways_part { continue }

    if comes_back(corner, tip, request) { has_loop = true }
    course = request.course_of(corner)
    for step in tip.thin.from.step..=tip.thin.to.step {
      span = tip.thin.span_at(step) else continue
      parts.get_or_insert(course.index_of(step), []).push(Part { tip: corner, span })
    }
  }

  Thin { parts, has_loop }
}

fn comes_back(corner: Int, tip: Tip, request: Request) -> Bool {
  proved require request.has(corner)

  (course, point) = (request.course_of(corner), request.source[corner].start)
  var has_left = false
  for step in corner + course.size()..tip.thin.to.step {
    curve = request.source[course.index_of(step)]
    if not curve.stays_within(request.tolerance, point) { has_left = true }
    if has_left and distance(curve.end, point) <= request.sliver() { return true }
  }

  false
}

pub fn Thin.is_empty(self) -> Bool { @parts.is_empty() }

// Returns true if one tip holds both places. Each is a segment's index and a position on it.
pub fn Thin.holds_both(self, one: (Int, F64), other: (Int, F64)) -> Bool {
  ones = @parts.get(one.0) else return false
  others = @parts.get(other.0) else return false
  ones.any(a => a.holds(one.1) and others.any(b => b.tip == a.tip and b.holds(other.1)))
}

// Returns true if one tip holds all of both segments.
pub fn Thin.holds_all(self, one: Int, other: Int) -> Bool {
  ones = @parts.get(one) else return false
  others = @parts.get(other) else return false
  ones.any(a => a.span == everywhere and others.has(a))
}

// Returns what's left of a segment's curve without the tips.
pub fn Thin.thick_parts(self, index: Int, curve: Curve) -> List<Curve> {
  var spans: List<Span> = [everywhere]
  for part in @parts.get(index) else [] { spans = without(spans, part.span) }
  spans.map(span => curve.between_positions(max(span.from, 0.0), min(span.to, curve.length)))
}

fn Part.holds(self, position: F64) -> Bool { @span.from <= position <= @span.to }
