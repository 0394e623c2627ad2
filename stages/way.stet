// One of the two ways that meet at a tip, as far as it's been followed.

import math { pi }
import ../geometry/clearance { Remains, is_within, spans_within }
import ../geometry/curve { Curve }
import ../geometry/plane { Point, distance }
import ../geometry/spans { Span }
import ./request { Request }

// These are indexes of legs. Segment i has legs 2i and 2i + 1.
pub data Way { first: Int, last: Int, longest: Int }

// An arc of more than half a turn is followed in two halves, since its far end can come back to
// where the ways part. Any other segment has a second leg of no length.
data Leg { start: Place, curve: Curve }

// A segment's index, and a position on that segment.
pub data Place { index: Int, position: F64 }

// Where one way gets a sliver away from the other.
pub data Exit { place: Place, at: Point }

// A place that's nearest to an exit, and how far that is to the left of the path there.
pub data Foot { place: Place, leftness: F64 }

pub spec fn Way.is_on(self, request: Request) -> Bool {
  0 <= @first <= @longest <= @last < 2 * request.source.size
}

pub fn Way.at_start_of(index: Size) -> Way { Way.of(2 * index) }

pub fn Way.at_end_of(index: Size) -> Way { Way.of(2 * index + 1) }

fn Way.of(leg: Int) -> Way { Way { first: leg, last: leg, longest: leg } }

// Follows a way in backward, until it leaves the other way. Returns none if the path starts first.
pub fn Way.follow_back(edit self, other: Way, request: Request) -> Exit? {
  proved require @is_on(request), other.is_on(request)
  claim @is_on(request)

  for at in reverse 0..@first + 1 {
    leg = @add(at, request)
    if other.strays_of(leg.curve, request).last() is some(span) { return leg.exit(span.to) }
  }

  none
}

// Does the same for a way out, going forward.
pub fn Way.follow_on(edit self, other: Way, request: Request) -> Exit? {
  proved require @is_on(request), other.is_on(request)
  claim @is_on(request) and @last >= old @last

  for at in @last..2 * request.source.size {
    leg = @add(at, request)
    if other.strays_of(leg.curve, request).first() is some(span) { return leg.exit(span.from) }
  }

  none
}

fn Way.add(edit self, at: Int, request: Request) -> Leg {
  proved require @is_on(request), 0 <= at < 2 * request.source.size

  leg = Leg(at, request)
  @first = min(@first, at)
  @last = max(@last, at)
  if leg.curve.length > Leg(@longest, request).curve.length { @longest = at }
  leg
}

// Returns the stretches of a curve that are at least a sliver from all of the way.
fn Way.strays_of(self, curve: Curve, request: Request) -> List<Span> {
  proved require @is_on(request)

  // Where the path goes over one stretch again and again, the search would visit every pass.
  sliver = request.sliver()
  if curve.length == 0.0 or is_within(curve, Leg(@longest, request).curve, sliver) { return [] }

  var strays = Remains(curve, request.tree)
  while strays.next(request.tree, sliver) is some(index) {
    decreases request.tree.work_left(strays.search)

    for at in max(2 * index, @first)..min(2 * index + 1, @last) + 1 {
      strays.cut(spans_within(curve, Leg(at, request).curve, sliver))
    }
  }

  strays.spans
}

// Returns, in order, each place on the way that's nearest to the other's exit.
pub fn Way.feet(self, exit: Exit, request: Request) -> List<Foot> {
  proved require @is_on(request)

  var feet = List<Foot>()
  for at in @first..@last + 1 {
    leg = Leg(at, request)
    position = leg.curve.nearest_position(exit.at)
    foot = leg.curve.point_at(position)
    if leg.curve.length != 0.0 and exit.is_beside(foot, request) {
      feet.push(Foot {
        place: leg.place(position),
        leftness: leg.curve.heading_at(position).cross(exit.at - foot),
      })
    }
  }

  feet
}

pub fn Exit.is_beside(self, other: Point, request: Request) -> Bool {
  distance(@at, other) <= request.sliver() + request.slack / 4.0
}

// Returns true if the way has a corner of its own where it nearly doubles back.
pub fn Way.folds(self, request: Request) -> Bool {
  proved require @is_on(request)

  for index in @first / 2 + 1..@last / 2 + 1 {
    before = request.source[request.segment_before(index) else continue]
    if before.heading_at(before.length).dot(request.source[index].heading) < -0.9 { return true }
  }

  false
}

fn Leg.new(at: Int, request: Request) -> Leg {
  proved require 0 <= at < 2 * request.source.size

  segment = request.source[at / 2]
  split = if segment.sweep().abs() > pi { segment.length / 2.0 } else { segment.length }
  (from, to) = if at % 2 == 0 { (0.0, split) } else { (split, segment.length) }
  Leg { start: Place { index: at / 2, position: from }, curve: segment.between_positions(from, to) }
}

fn Leg.place(self, position: F64) -> Place {
  Place { ..@start, position: @start.position + position }
}

fn Leg.exit(self, position: F64) -> Exit {
  Exit { place: @place(position), at: @curve.point_at(position) }
}
