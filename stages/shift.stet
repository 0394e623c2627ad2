// Makes the raw offset: each segment moved sideways, and an arc around each outer corner.

import math { tau }
import ../geometry/curve { Curve }
import ../geometry/plane { left_of }
import ./input { Side }
import ./request { Request }
import ./thin/marks { Marks }
import ./thin/stops { Budget }

// Each holds an index into the path's segments. A corner is the one at that segment's start.
pub type Origin = segment(Int) | corner(Int)

pub data RawPiece { origin: Origin, curve: Curve }

pub data RawOffset {
  pieces: List<RawPiece>,  // In the order of the path.
  collapsed: List<Int>,    // The arcs that had no radius left.
  marks: Marks,
}

// Returns true if this is a corner between two of the segments, or a segment that wasn't dropped.
pub spec fn Origin.is_among(self, segment_count: Int, collapsed: [Int]) -> Bool {
  match self {
    :segment(index) => 0 <= index < segment_count and not collapsed.has(index)
    :corner(index) => 0 < index < segment_count
  }
}

// The same, except that a closed outline's start is a corner too.
pub spec fn is_on(origin: Origin, request: Request, segment_count: Int, collapsed: [Int]) -> Bool {
  origin.is_among(segment_count, collapsed)
    or (origin == :corner(0) and segment_count > 0 and not request.outline_of.is_empty())
}

pub spec fn Origin.is_below(self, segment_count: Int) -> Bool {
  match self {
    :segment(index) | :corner(index) => 0 <= index < segment_count
  }
}

pub fn index_in(origin: Origin) -> Int {
  (:segment(index) | :corner(index)) = origin
  index
}

// An offset that's within rounding of the source is on neither side of a tip.
pub fn shift(request: Request) -> RawOffset {
  marks = if request.distance <= request.slack() { Marks {} } else { Marks(request, Budget()) }
  shift_with(marks, request)
}

pub fn shift_with(take marks: Marks, request: Request) -> RawOffset {
  claim every piece in result.pieces {
    is_on(piece.origin, request, request.source.size, result.collapsed)
  }

  claim every index in result.collapsed { 0 <= index < request.source.size }
  claim every index, curve in request.source {
    result.collapsed.has(index) == request.collapses(curve)
  }

  claim every at in 1..result.collapsed.size { result.collapsed[at - 1] < result.collapsed[at] }

  var pieces = List<RawPiece>(), collapsed = List<Int>()
  for index, curve in request.source {
    // No piece so far names a later segment, so dropping one can't make its origin wrong.
    invariant every piece in pieces { is_on(piece.origin, request, index, collapsed) }

    is_dropped = request.collapses(curve)
    if is_dropped { collapsed.push(index) }
    if curve.length == 0.0 { continue }

    if bridge_at(index, request.shift(), marks, request) is some(arc) {
      pieces.push(RawPiece { origin: :corner(index), curve: arc })
    }

    if not is_dropped and curve.shifted(request.shift()) is some(beside) {
      pieces.push(RawPiece { origin: :segment(index), curve: beside })
    }
  }

  RawOffset { pieces, collapsed, marks }
}

// Returns the arc that lies `shift` to the left of the corner at a segment's start, unless that's
// an inner or a smooth one.
pub fn bridge_at(index: Int, shift: F64, marks: Marks, request: Request) -> Curve? {
  proved require request.has(index)

  before = request.source[try request.segment_before(index)]
  bridge(before, request.source[index], marks.get(index)?.inner_side, shift, request.slack())
}

fn bridge(before: Curve, after: Curve, inner_side: Side?, shift: F64, slack: F64) -> Curve? {
  side = if shift > 0.0 { Side.left } else { Side.right }
  length = outward_turn(before, after, inner_side, side, slack) * shift.abs()
  if length <= slack / 4.0 or shift.abs() <= slack { return none }

  heading = before.heading_at(before.length)
  Curve(before.end + left_of(heading) * shift, heading, -1.0 / shift, length)
}

// Returns the angle by which the path turns away from a side, or toward it if negative.
fn outward_turn(before: Curve, after: Curve, inner_side: Side?, side: Side, slack: F64) -> F64 {
  outward = if side is :left { -1.0 } else { 1.0 }
  heading = before.heading_at(before.length)
  sine = outward * heading.cross(after.heading)
  cosine = heading.dot(after.heading)
  turn = sine.atan2(cosine)
  if inner_side is some(inner) {
    return if inner == side { -turn.abs() } else { turn.floor_mod(tau) }
  }

  reach = min(before.length, after.length)
  if cosine >= 0.0 or sine.abs() * reach > slack { return turn }

  // The path doubles back, so the sign of the turn is only rounding. What counts is the way that
  // the segments then bend apart. If they don't, the tip is an outer corner on both sides.
  inward_gap = outward * (before.curvature + after.curvature) * reach * reach / 2.0
  if inward_gap > slack { -turn.abs() } else { turn.floor_mod(tau) }
}
