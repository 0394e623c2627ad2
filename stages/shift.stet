// Makes the raw offset: each segment moved sideways, and an arc around each outer corner.

import math { tau }
import ../geometry/curve { Curve }
import ../geometry/plane { left_of }
import ./request { Request }
import ./twist { Twist, twists_by_segment, without_twists }

// Each holds an index into the path's segments. A corner is the one at that segment's start.
pub type Origin = segment(Int) | corner(Int)

pub data RawPiece {
  origin: Origin,
  curve: Curve,
  twists: List<Twist>,  // Those that it goes around, and so may be too near by their width.
}

pub data RawOffset {
  pieces: List<RawPiece>,  // In the order of the path.
  collapsed: List<Int>,    // The arcs that had no radius left.
}

// Returns true if this is a corner between two of the segments, or a segment that wasn't dropped.
pub spec fn Origin.is_among(self, segment_count: Int, collapsed: [Int]) -> Bool {
  match self {
    :segment(index) => 0 <= index < segment_count and not collapsed.has(index)
    :corner(index) => 0 < index < segment_count
  }
}

pub fn shift(request: Request) -> RawOffset {
  claim every piece in result.pieces {
    piece.origin.is_among(request.source.size, result.collapsed)
  }

  claim every index in result.collapsed { 0 <= index < request.source.size }
  claim every index, curve in request.source {
    result.collapsed.has(index) == request.collapses(curve)
  }

  claim every at in 1..result.collapsed.size { result.collapsed[at - 1] < result.collapsed[at] }

  twists = twists_by_segment(request)
  var pieces = List<RawPiece>(), collapsed = List<Int>()
  var previous: Curve? = none
  for index, curve in request.source {
    invariant every piece in pieces { piece.origin.is_among(index, collapsed) }

    is_dropped = request.collapses(curve)
    if is_dropped { collapsed.push(index) }
    if curve.length == 0.0 { continue }

    at_start = twists[index].filter(twist => twist.after == index)
    if previous is some(before)
        and bridge(before, curve, not at_start.is_empty(), request) is some(arc) {
      pieces.push(RawPiece { origin: :corner(index), curve: arc, twists: at_start })
    }

    // Inside a tip, the offset of a twist would come out on the far side of the path.
    untwisted = without_twists(curve, index, twists[index].filter(twist => twist.is_inner))
    if not is_dropped and untwisted.shifted(request.shift()) is some(beside) {
      around = twists[index].filter(twist => not twist.is_inner)
      pieces.push(RawPiece { origin: :segment(index), curve: beside, twists: around })
    }

    previous = curve
  }

  RawOffset { pieces, collapsed }
}

// Returns the arc around the corner between two segments, unless it's an inner or a smooth one.
fn bridge(before: Curve, after: Curve, is_twisted: Bool, request: Request) -> Curve? {
  length = outward_turn(before, after, is_twisted, request) * request.distance
  if length <= request.slack / 4.0 or request.distance <= request.slack { return none }

  heading = before.heading_at(before.length)
  Curve(before.end + left_of(heading) * request.shift(), heading, -1.0 / request.shift(), length)
}

// Returns the angle by which the path turns away from the offset's side, or toward it if negative.
fn outward_turn(before: Curve, after: Curve, is_twisted: Bool, request: Request) -> F64 {
  outward = if request.side is :left { -1.0 } else { 1.0 }
  heading = before.heading_at(before.length)
  sine = outward * heading.cross(after.heading)
  cosine = heading.dot(after.heading)
  turn = sine.atan2(cosine)

  reach = min(before.length, after.length)
  if not is_twisted and (cosine >= 0.0 or sine.abs() * reach > request.slack) { return turn }

  // The path doubles back, so the sign of the turn is only rounding. What counts is the way that
  // the segments then bend apart. If they don't, the tip is an outer corner on both sides.
  inward_gap = outward * (before.curvature + after.curvature) * reach * reach / 2.0
  if inward_gap > request.slack { -turn.abs() } else { turn.floor_mod(tau) }
}
