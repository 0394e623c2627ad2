// Records what the thin tips make of each segment. One segment can be in many of them.

import ../../geometry/curve { Curve }
import ../../geometry/spans { Span, without }
import ../input { Side }
import ../request { Request }
import ./stops { Budget }
import ./tips { Tip, everywhere, tips_of }

// Without any, every tip is taken as it's drawn.
pub data Marks {
  by_segment: Map<Int, Mark> = Map(),  // There's one for each segment that's in a thin stretch.
  has_loop: Bool = false,  // A way comes back to its own tip, so either side may seem inner.
  is_complete: Bool = true,  // No corner was passed over for being in a long stop.
}

// A span that starts below 0 includes the corner at the segment's start.
pub data Mark {
  parts: List<Part> = [],
  inner_side: Side? = none,        // If that corner is a thin tip, this is its inner side.
  is_corner_inside: Bool = false,  // It's in a thin stretch whose inner side is the offset's.

  // Where the offset's side of the segment, and the opposite side, don't lie against another way.
  bare_front: List<Span> = [everywhere],
  bare_back: List<Span> = [everywhere],
}

// The part of a segment that's on one way of one tip. A tip goes by its corner's index.
pub data Part {
  tip: Int,
  span: Span,
  is_way_out: Bool,
  is_outer: Bool,  // The offset is on the tip's outer side.
  do_ways_part: Bool,
}

pub fn Marks.new(request: Request, take budget: Budget) -> Marks {
  tips = tips_of(request, budget)
  var marks = Marks { is_complete: tips.is_complete }
  for tip in tips.found { marks.add(tip, request) }
  marks
}

fn Marks.add(edit self, tip: Tip, request: Request) {
  proved require tip.is_on(request)

  if tip.do_ways_part and tip.comes_back(request) { @has_loop = true }

  course = request.course_of(tip.corner)
  (_, step_out) = course.steps_at(tip.corner, tip.corner)
  is_outer = tip.inner_side != request.side
  for step in tip.thin.from.step..=tip.thin.to.step {
    span = tip.thin.span_at(step) else continue
    index = course.index_of(step)
    edit mark = @by_segment.get_or_insert_by(index, () => Mark {})
    mark.parts.push(Part {
      tip: tip.corner,
      span,
      is_way_out: step >= step_out,
      is_outer,
      do_ways_part: tip.do_ways_part,
    })

    if index == tip.corner { mark.inner_side = tip.inner_side }
    if not is_outer and step > tip.thin.from.step { mark.is_corner_inside = true }
    if tip.paired.span_at(step) is some(covered) {
      edit bare = if is_outer { mark.bare_back } else { mark.bare_front }
      bare = without(bare, covered)
    }
  }
}

pub fn Marks.has(self, index: Int) -> Bool { @by_segment.has(index) }

pub fn Marks.get(self, index: Int) -> read Mark? { @by_segment.get(index) }

// Returns true if two segments are on the two ways of a tip whose outer side is the offset's.
pub fn Mark.is_across_from(self, other: Mark) -> Bool {
  @parts.any(
    a => a.is_outer and other.parts.any(b => b.tip == a.tip and b.is_way_out != a.is_way_out)
  )
}

// The rest is for checking outlines, where a tip counts only if its ways part.

pub fn Marks.has_parting_tip(self) -> Bool {
  @by_segment.any((_, mark) => mark.parts.any(part => part.do_ways_part))
}

// Returns true if one tip holds both places. Each is a segment's index and a position on it.
pub fn Marks.holds_both(self, one: (Int, F64), other: (Int, F64)) -> Bool {
  first = @get(one.0) else return false
  second = @get(other.0) else return false
  first.parts.any(
    a => a.holds(one.1) and second.parts.any(b => b.tip == a.tip and b.holds(other.1))
  )
}

// Returns true if one tip holds all of both segments.
pub fn Marks.holds_all(self, one: Int, other: Int) -> Bool {
  first = @get(one) else return false
  second = @get(other) else return false
  first.parts.any(a => a.holds_all() and second.parts.any(b => b.tip == a.tip and b.holds_all()))
}

// Returns what's left of a segment's curve without the tips.
pub fn Marks.thick_parts(self, index: Int, curve: Curve) -> List<Curve> {
  var spans: List<Span> = [everywhere]
  if @get(index) is some(mark) {
    for part in mark.parts {
      if part.do_ways_part { spans = without(spans, part.span) }
    }
  }

  spans.map(span => curve.between_positions(max(span.from, 0.0), min(span.to, curve.length)))
}

fn Part.holds(self, position: F64) -> Bool { @do_ways_part and @span.from <= position <= @span.to }

fn Part.holds_all(self) -> Bool { @do_ways_part and @span == everywhere }
