// Finds the false loops that rounded coordinates leave at the path's sharp tips.
//
// Where a segment leaves straight back along the one before it and bends away, the least rounding
// can start it off on the wrong side, so that the two cross. Taken at its word, that swaps the
// tip's inside and outside, and moves a whole half circle from one offset to the other.

import ../geometry/curve { Curve }
import ./request { Request }

pub data Twist {
  before: Int,  // The indexes of the segments that meet at the tip.
  after: Int,
  length: F64,     // How much of each to pass over: the loop, and as much again for good measure.
  is_inner: Bool,  // The offset is on the side that the segments bend to.
}

// Returns the twists at the ends of each segment.
pub fn twists_by_segment(request: Request) -> List<List<Twist>> {
  claim result.size == request.source.size

  var twists = List.filled(request.source.size, List<Twist>())
  var previous: Int? = none
  for index, curve in request.source {
    if curve.length == 0.0 { continue }
    if previous is some(before) and twist_between(before, index, request) is some(twist) {
      twists[before].push(twist)
      twists[index].push(twist)
    }

    previous = index
  }

  twists
}

// Returns what's left of a segment outside some twists, which needn't be at its ends.
pub fn without_twists(segment: Curve, index: Int, twists: [Twist]) -> Curve {
  var rest = segment
  for twist in twists {
    if index == twist.before { rest = rest.between_positions(0, rest.length - twist.length) }
    if index == twist.after { rest = rest.between_positions(twist.length, rest.length) }
  }

  rest
}

fn twist_between(before: Int, after: Int, request: Request) -> Twist? {
  require 0 <= before < after < request.source.size

  (first, second) = (request.source[before], request.source[after])
  heading = first.heading_at(first.length)
  if heading.dot(second.heading) >= 0.0 { return none }

  // If they never part by more than rounding, then the path just retraces itself.
  bend = first.curvature + second.curvature
  reach = min(first.length, second.length)
  if bend.abs() * reach * reach / 2.0 <= request.slack { return none }

  // At a length x from the tip, they're about  x sine - bend x² / 2  apart.
  sine = heading.cross(second.heading)
  length = 2.0 * sine / bend
  width = length * sine.abs() / 4.0
  if not (0.0 < length < reach / 4.0 and width <= request.sliver()) { return none }

  Twist { before, after, length: 2.0 * length, is_inner: (bend < 0.0) == (request.side is :left) }
}
