// One of the two ways that meet at a tip, as far as it's been followed.

import math { pi }
import ../../geometry/clearance { Remains, is_within, spans_within }
import ../../geometry/curve { Curve }
import ../../geometry/plane { Point, distance }
import ../../geometry/spans { Span }
import ../course { Course }
import ../request { Request }

// The numbers are those of legs. Step i of the course has legs 2i and 2i + 1.
pub data Way { course: Course, first: Int, last: Int, longest: Int }

// An arc of more than half a turn is followed in two halves, since its far end can come back to
// where the ways part. Any other segment has a second leg of no length.
data Leg { start: Place, curve: Curve }

// A step of the course, and a position on its segment.
pub data Place { step: Int, position: F64 }

// Where one way gets a sliver away from the other.
pub data Exit { place: Place, at: Point }

// A place that's nearest to an exit, and how far that is to the left of the path there.
pub data Foot { place: Place, leftness: F64 }

pub spec fn Way.is_on(self, request: Request) -> Bool {
  @course.to <= request.source.size
    and 2 * @course.from <= @first <= @longest <= @last
    and has_leg(@course, @last)
}

// A caller's proofs can only use a `proved require` that calls nothing but specs.
spec fn has_leg(course: Course, at: Int) -> Bool {
  extra = if course.is_closed { 2 * (course.to - course.from) } else { 0 }
  2 * course.from <= at < 2 * (course.to + extra)
}

pub fn Way.at_start_of(step: Size, course: Course) -> Way { Way.of(2 * step, course) }

pub fn Way.at_end_of(step: Size, course: Course) -> Way { Way.of(2 * step + 1, course) }

fn Way.of(leg: Int, course: Course) -> Way { Way { course, first: leg, last: leg, longest: leg } }

// Follows a way in backward, until it leaves the other way. Returns none if the path starts first,
// or if it gets around an outline to the other way's far end.
pub fn Way.follow_back(edit self, other: Way, request: Request) -> Exit? {
  proved require @is_on(request), other.is_on(request)
  claim @is_on(request) and @course == old @course
  claim if result is some(exit) { @course.from <= exit.place.step }

  for at in reverse max(2 * @course.from, other.last + 1 - 2 * @course.size())..@first + 1 {
    leg = @add(at, request)
    if other.strays_of(leg.curve, request).last() is some(span) { return leg.exit(span.to) }
  }

  none
}

// Does the same for a way out, going forward.
pub fn Way.follow_on(edit self, other: Way, request: Request) -> Exit? {
  proved require @is_on(request), other.is_on(request)
  claim @is_on(request) and @course == old @course and @last >= old @last

  for at in @last..min(2 * @course.end(), other.first + 2 * @course.size()) {
    leg = @add(at, request)
    if other.strays_of(leg.curve, request).first() is some(span) { return leg.exit(span.from) }
  }

  none
}

fn Way.add(edit self, at: Int, request: Request) -> Leg {
  proved require @is_on(request), has_leg(@course, at)

  leg = @leg(at, request)
  @first = min(@first, at)
  @last = max(@last, at)
  if leg.curve.length > @leg(@longest, request).curve.length { @longest = at }
  leg
}

// Returns the stretches of a curve that are at least a sliver from all of the way.
fn Way.strays_of(self, curve: Curve, request: Request) -> List<Span> {
  proved require @is_on(request)

  // Where the path goes over one stretch again and again, the search would visit every pass.
  sliver = request.sliver()
  if curve.length == 0.0 or is_within(curve, @leg(@longest, request).curve, sliver) { return [] }

  // The search is quicker for a long way, and going through its legs for a short one in a crowd. So
  // they take turns, until either has seen all that there is.
  var strays = Remains(curve, request.tree)
  for own in @first..@last + 1 {
    index = strays.next(request.tree, sliver) else break
    @leg(own, request).cut_from(edit strays, sliver)
    if not @course.has(index) { continue }

    for lap in 0..@course.laps() {
      step = index + lap * @course.size()
      for at in max(2 * step, @first)..min(2 * step + 1, @last) + 1 {
        @leg(at, request).cut_from(edit strays, sliver)
      }
    }
  }

  strays.spans
}

// Returns, in order, each place on the way that's nearest to the other's exit.
pub fn Way.feet(self, exit: Exit, request: Request) -> List<Foot> {
  proved require @is_on(request)

  var feet = List<Foot>()
  for at in @first..@last + 1 {
    leg = @leg(at, request)
    position = leg.curve.nearest_position(exit.at)
    foot = leg.curve.point_at(position)
    if leg.curve.length != 0.0 and exit.is_beside(foot, request) {
      feet.push(Foot {
        place: leg.place(position),
        leftness: leg.curve.heading_at(position).cross(exit.at - foot),
      })
    }
  }

  feet
}

pub fn Exit.is_beside(self, other: Point, request: Request) -> Bool {
  distance(@at, other) <= request.sliver() + request.slack() / 4.0
}

// A fold turns to within about 26° of straight back. An exit past it has a foot on each of its two
// segments, and from about this angle on those cancel too nearly to give a side. So change this
// only along with `least_leftness` in tips.stet.
const fold_cosine = -0.9

// Returns true if the way has a corner of its own where it nearly doubles back.
pub fn Way.folds(self, request: Request) -> Bool {
  proved require @is_on(request)

  for step in @first / 2 + 1..@last / 2 + 1 {
    index = @course.index_of(step)
    before = request.source[request.segment_before(index) else continue]
    if before.heading_at(before.length).dot(request.source[index].heading) < fold_cosine {
      return true
    }
  }

  false
}

fn Way.leg(self, at: Int, request: Request) -> Leg {
  proved require @course.to <= request.source.size, 2 * @course.from <= at

  segment = request.source[@course.index_of(at / 2)]
  split = if segment.sweep().abs() > pi { segment.length / 2.0 } else { segment.length }
  (from, to) = if at % 2 == 0 { (0.0, split) } else { (split, segment.length) }
  Leg { start: Place { step: at / 2, position: from }, curve: segment.between_positions(from, to) }
}

// A leg of no length lies at the end of another, and so has nothing more to take.
fn Leg.cut_from(self, edit strays: Remains, sliver: F64) {
  claim identical(strays.search, old strays.search)

  if @curve.length != 0.0 { strays.cut(spans_within(strays.piece, @curve, sliver)) }
}

fn Leg.place(self, position: F64) -> Place {
  Place { ..@start, position: @start.position + position }
}

fn Leg.exit(self, position: F64) -> Exit {
  Exit { place: @place(position), at: @curve.point_at(position) }
}
