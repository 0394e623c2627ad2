// Finds where an outline crosses or touches itself or another.

import ../geometry/bounds { Bounds }
import ../geometry/clearance { whole_spans_within }
import ../geometry/curve { Curve }
import ../geometry/plane { Point, distance }
import ../geometry/spans { Span }
import ./outline { Edge }
import ./request { Request }
import ./thin/marks { Marks }

// Returns the indexes of two edges that meet where they shouldn't, with the lower one first.
pub fn find_contact(edges: [Edge], marks: Marks, request: Request) -> (Int, Int)? {
  proved require edges.size == request.source.size
  claim if result is some((one, other)) { request.has(one) and request.has(other) }

  // Welding can move each of two edges a sliver away from where they touched.
  radius = 2.0 * request.sliver() + touch(request)
  for one, curve in request.source {
    for other in request.tree.near(Bounds.of(curve), radius) {
      if one == other or marks.holds_all(one, other) { continue }
      if meets(one, other, marks, request) or met_as_drawn(one, other, edges, marks, request) {
        return (min(one, other), max(one, other))
      }
    }
  }

  none
}

// Rounding can't tell a narrower miss than this from a touch.
fn touch(request: Request) -> F64 { 2.0 * request.slack() }

fn meets(one: Int, other: Int, marks: Marks, request: Request) -> Bool {
  proved require request.has(one), request.has(other)

  curve = request.source[one]
  whole_spans_within(curve, request.source[other], touch(request)).any(span => {
    not is_at_corner(span, one, other, request)
      and not is_in_tip(curve, span, one, other, marks, request)
  })
}

// This leaves out neighbors, since a repeated point may wobble across them.
fn met_as_drawn(one: Int, other: Int, edges: [Edge], marks: Marks, request: Request) -> Bool {
  proved require request.has(one), request.has(other), edges.size == request.source.size

  if request.segment_before(one) == other or request.segment_before(other) == one { return false }

  // A finely drawn edge has many repeats, so those that are clear of the other's aren't paired.
  ones = edges[one].repeats + [edges[one].drawn]
  bounds = Bounds.around(ones.map(Bounds.of))
  others = (edges[other].repeats + [edges[other].drawn]).filter(
    drawn => bounds.gap_squared(Bounds.of(drawn)) <= touch(request).powi(2)
  )
  for curve in ones {
    spans = others.flat_map(drawn => whole_spans_within(curve, drawn, touch(request)))
    if not spans.all(span => is_in_tip(curve, span, one, other, marks, request)) { return true }
  }

  false
}

// Returns true if a stretch of one edge only leads to or from the corner that it shares with the
// other.
fn is_at_corner(span: Span, one: Int, other: Int, request: Request) -> Bool {
  proved require request.has(one), request.has(other)

  // Two full circles meet twice at that point, as in a figure of eight.
  pair = [request.source[one], request.source[other]]
  if pair.all(curve => distance(curve.start, curve.end) < touch(request)) { return false }

  match (span.from == 0.0, span.to == request.source[one].length) {
    (true, false) => request.segment_before(one) == other
    (false, true) => request.segment_before(other) == one
    else => false
  }
}

// Returns true if a stretch of a curve, which lies along one edge, is in a thin tip with the part
// of the other edge that it touches.
fn is_in_tip(
  curve: Curve,
  span: Span,
  one: Int,
  other: Int,
  marks: Marks,
  request: Request,
) -> Bool {
  proved require request.has(one), request.has(other)

  [span.from, (span.from + span.to) / 2.0, span.to].all(position => {
    at = curve.point_at(position)
    others = positions_of(at, request.source[other], request)
    positions_of(at, request.source[one], request)
      .all(a => others.all(b => marks.holds_both((one, a), (other, b))))
  })
}

// A full circle is at its start twice.
fn positions_of(at: Point, curve: Curve, request: Request) -> List<F64> {
  is_at_seam = [curve.start, curve.end].all(end => distance(at, end) < touch(request))
  if is_at_seam { [0.0, curve.length] } else { [curve.nearest_position(at)] }
}
