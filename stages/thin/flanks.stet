// Trims as if the two ways of each thin tip didn't quite touch.
//
// Where they cross, the inner side of each sticks out through the other, by up to a sliver. So here
// a segment's margin is taken one side at a time: its front, which the offset is on, and its back.

import math { pi }
import ../../geometry/clearance { Remains, spans_swept, spans_within }
import ../../geometry/curve { Curve }
import ../../geometry/plane { Point, Vector, distance, left_of }
import ../../geometry/spans { Span, without }
import ../margin { Probe }
import ../request { Request }
import ../shift { RawPiece, bridge_at, index_in }
import ./marks { Mark, Marks }
import ./tips { may_cross_past_offset }

// Returns the stretches of a probe that are too near a marked segment. The last sliver of its
// margin is left to each side, since a side that lies against the other way may have to do without
// it.
pub fn spans_within_marked(probe: Probe, index: Int, marks: Marks, request: Request) -> List<Span> {
  proved require request.has(index), probe.is_on(request)

  segment = request.source[index]
  if segment.length == 0.0 { return [] }

  spans_within(probe.curve, segment, probe.margin - request.sliver())
    + spans_in_front(probe, index, marks, request)
    + spans_behind(probe, index, marks, request)
}

fn spans_in_front(probe: Probe, index: Int, marks: Marks, request: Request) -> List<Span> {
  proved require request.has(index), probe.is_on(request)

  shift = probe.margin.copysign(request.shift())
  edges = [bridge_at(index, shift, marks, request), request.source[index].shifted(shift)]
  var spans = spans_under(edges.filter_map(edge => edge), shift, probe.curve, request)
  across = spans_across_tip(probe, index, marks, request) else return spans

  // The two ways of a tip don't cut each other's offsets. What's outside it cuts as usual.
  for span in across { spans = without(spans, span) }
  spans + spans_under(bare_edges(index, shift, marks, request), shift, probe.curve, request)
}

// Only a bare back has all of its margin, so that one never cuts the other way's offset.
fn spans_behind(probe: Probe, index: Int, marks: Marks, request: Request) -> List<Span> {
  proved require request.has(index)

  shift = -probe.margin.copysign(request.shift())
  edges =
    bare_edges(index, shift, marks, request) + ends_of(index, request).map(end => end.edge(shift))
  spans_under(edges, shift, probe.curve, request)
}

// Returns the stretches of a curve that lie between the source and some edges of its margin.
fn spans_under(edges: [Curve], shift: F64, curve: Curve, request: Request) -> List<Span> {
  edges.flat_map(edge => spans_swept(curve, edge, shift, request.slack()))
}

// Ways that cross by more than the distance each have the other's offset in front of them. If the
// probe is such an offset, and the segment is on the other way, this returns the probe's stretches
// that come from within the tip.
fn spans_across_tip(probe: Probe, index: Int, marks: Marks, request: Request) -> List<Span>? {
  proved require probe.is_on(request)

  if not may_cross_past_offset(request) { return none }

  origin = try probe.origin
  own = try marks.get(index_in(origin))
  if not own.is_across_from(try marks.get(index)) { return none }

  piece = RawPiece { origin, curve: probe.curve }
  covered_spans(piece, request.source[index_in(origin)], own.bare_back)
}

// Returns the stretches of a piece that come from inside a thin stretch, but lie outside it, behind
// the path. Not all of the inside can go, since its mouth may be an outer corner.
pub fn leaks(piece: RawPiece, marks: Marks, request: Request) -> List<Span> {
  proved require piece.origin.is_below(request.source.size)

  origin = index_in(piece.origin)
  mark = marks.get(origin) else return []
  own = request.source[origin]
  var inside = covered_spans(piece, own, mark.bare_front)
  if inside.is_empty() { return [] }

  reach = request.distance + request.sliver() + request.slack()
  shift = -reach.copysign(request.shift())
  var clear = Remains(piece.curve, request.tree)
  while clear.next(request.tree, reach) is some(index) {
    decreases request.tree.work_left(clear.search)

    if request.source[index].length == 0.0 { continue }

    // If the path starts or ends at the mouth itself, that takes nothing from the mouth's bridge.
    ends = ends_of(index, request).filter(end => distance(end.at, own.start) > request.sliver())
    edges = bare_edges(index, shift, marks, request) + ends.map(end => end.edge(shift))
    for edge in edges {
      clear.cut(spans_swept(piece.curve, edge, shift, request.slack()))
    }
  }

  for span in clear.spans { inside = without(inside, span) }
  inside
}

// Returns the stretches of a piece that come from where one side of its segment isn't bare.
fn covered_spans(piece: RawPiece, segment: Curve, bare: [Span]) -> List<Span> {
  if not (0.0 < piece.curve.length) { return [] }

  var covered: List<Span> = [Span { from: 0.0, to: piece.curve.length }]
  if piece.origin is :corner(_) {
    return if bare.any(span => span.from < 0.0) { [] } else { covered }
  }

  scale = piece.curve.length / segment.length
  for span in bare {
    (from, to) = (span.from * scale, span.to * scale)
    if from < to { covered = without(covered, Span { from, to }) }
  }

  covered
}

// Returns the margin's edge along where a segment's back is bare, with that of its corner.
fn bare_edges(index: Int, shift: F64, marks: Marks, request: Request) -> List<Curve> {
  proved require request.has(index)

  segment = request.source[index]
  var edges = List<Curve?>()
  for span in (marks.get(index) else Mark {}).bare_back {
    if span.from < 0.0 { edges.push(bridge_at(index, shift, marks, request)) }
    bare = segment.between_positions(max(span.from, 0.0), min(span.to, segment.length))
    edges.push(bare.shifted(shift))
  }

  edges.filter_map(edge => edge)
}

// One of the path's two ends. What's beyond it counts as behind the path.
data End { at: Point, outward: Vector }

// Returns those that are on one segment.
fn ends_of(index: Int, request: Request) -> List<End> {
  proved require request.has(index)

  if request.course_of(index).is_closed { return [] }

  segment = request.source[index]
  var ends = List<End>()
  if request.segment_before(index) is none {
    ends.push(End { at: segment.start, outward: -segment.heading })
  }

  if request.source[index + 1..].all(later => later.length == 0.0) {
    ends.push(End { at: segment.end, outward: segment.heading_at(segment.length) })
  }

  ends
}

fn End.edge(self, shift: F64) -> Curve {
  Curve.around(@at + left_of(@outward) * shift, @at, -pi.copysign(shift))
}
