// Trims as if the two ways of each thin tip didn't quite touch.
//
// Where they cross, the inner side of each sticks out through the other, by up to a sliver. So here
// a segment's margin is taken one side at a time: its front, which the offset is on, and its back.

import math { pi }
import ../geometry/clearance { Remains, spans_swept, spans_within }
import ../geometry/curve { Curve }
import ../geometry/plane { Point, Vector, distance, left_of }
import ../geometry/spans { Span, without }
import ./marks { Mark, Marks }
import ./request { Request }
import ./shift { RawPiece, bridge_at, index_in }

// Ways that cross by more than the distance each have the other's offset in front of them. This has
// the stretches of a piece that the other way mustn't cut for that, and the segment that it's from.
pub data Shelter { spans: List<Span> = [], origin: Int? = none }

pub fn shelter_of(piece: RawPiece, marks: Marks, request: Request) -> Shelter {
  proved require piece.origin.is_below(request.source.size)

  origin = index_in(piece.origin)
  mark = marks.get(origin) else return Shelter {}
  if not request.may_cross_past_offset() { return Shelter {} }

  Shelter { spans: covered_spans(piece, request.source[origin], mark.bare_back), origin }
}

// Returns the stretches of a piece that are too near a marked segment. A back that lies against the
// other way has a sliver less of margin, so that it never cuts that way's offset.
pub fn spans_within_marked(
  piece: Curve,
  shelter: Shelter,
  index: Int,
  margin: F64,
  marks: Marks,
  request: Request,
) -> List<Span> {
  proved require request.has(index)

  segment = request.source[index]
  if segment.length == 0.0 { return [] }

  shift = margin.copysign(request.shift())
  front = [bridge_at(index, shift, marks, request), segment.shifted(shift)].filter_map(edge => edge)
  back =
    bare_edges(index, -shift, marks, request) + ends_of(index, request).map(end => end.edge(-shift))
  var in_front = front.flat_map(edge => spans_swept(piece, edge, shift, request.slack))
  if shelter.origin is some(origin)
      and marks.get(origin) is some(own)
      and marks.get(index) is some(mark)
      and own.is_across_from(mark) {
    for span in shelter.spans { in_front = without(in_front, span) }

    // What's outside the thin stretch cuts as usual.
    in_front += bare_edges(index, shift, marks, request)
      .flat_map(edge => spans_swept(piece, edge, shift, request.slack))
  }

  spans_within(piece, segment, margin - request.sliver())
    + in_front
    + back.flat_map(edge => spans_swept(piece, edge, -shift, request.slack))
}

// Returns the stretches of a piece that come from inside a thin stretch, but lie outside it, behind
// the path. Not all of the inside can go, since its mouth may be an outer corner.
pub fn leaks(piece: RawPiece, marks: Marks, request: Request) -> List<Span> {
  proved require piece.origin.is_below(request.source.size)

  origin = index_in(piece.origin)
  mark = marks.get(origin) else return []
  own = request.source[origin]
  var inside = covered_spans(piece, own, mark.bare_front)
  if inside.is_empty() { return [] }

  reach = request.distance + request.sliver() + request.slack
  shift = -reach.copysign(request.shift())
  var clear = Remains(piece.curve, request.tree)
  while clear.next(request.tree, reach) is some(index) {
    decreases request.tree.work_left(clear.search)

    if request.source[index].length == 0.0 { continue }

    // If the path starts or ends at the mouth itself, that takes nothing from the mouth's bridge.
    ends = ends_of(index, request).filter(end => distance(end.at, own.start) > request.sliver())
    edges = bare_edges(index, shift, marks, request) + ends.map(end => end.edge(shift))
    for edge in edges {
      clear.cut(spans_swept(piece.curve, edge, shift, request.slack))
    }
  }

  for span in clear.spans { inside = without(inside, span) }
  inside
}

// Returns the stretches of a piece that come from where one side of its segment isn't bare.
fn covered_spans(piece: RawPiece, segment: Curve, bare: [Span]) -> List<Span> {
  if not (0.0 < piece.curve.length) { return [] }

  var covered: List<Span> = [Span { from: 0.0, to: piece.curve.length }]
  if piece.origin is :corner(_) {
    return if bare.any(span => span.from < 0.0) { [] } else { covered }
  }

  scale = piece.curve.length / segment.length
  for span in bare {
    (from, to) = (span.from * scale, span.to * scale)
    if from < to { covered = without(covered, Span { from, to }) }
  }

  covered
}

// Returns the margin's edge along where a segment's back is bare, with that of its corner.
fn bare_edges(index: Int, shift: F64, marks: Marks, request: Request) -> List<Curve> {
  proved require request.has(index)

  segment = request.source[index]
  var edges = List<Curve?>()
  for span in (marks.get(index) else Mark {}).bare_back {
    if span.from < 0.0 { edges.push(bridge_at(index, shift, marks, request)) }
    bare = segment.between_positions(max(span.from, 0.0), min(span.to, segment.length))
    edges.push(bare.shifted(shift))
  }

  edges.filter_map(edge => edge)
}

// One of the path's two ends. What's beyond it counts as behind the path.
data End { at: Point, outward: Vector }

// Returns those that are on one segment.
fn ends_of(index: Int, request: Request) -> List<End> {
  proved require request.has(index)

  if request.course_of(index).is_closed { return [] }

  segment = request.source[index]
  var ends = List<End>()
  if request.segment_before(index) is none {
    ends.push(End { at: segment.start, outward: -segment.heading })
  }

  if request.source[index + 1..].all(later => later.length == 0.0) {
    ends.push(End { at: segment.end, outward: segment.heading_at(segment.length) })
  }

  ends
}

fn End.edge(self, shift: F64) -> Curve {
  Curve.around(@at + left_of(@outward) * shift, @at, -pi.copysign(shift))
}
