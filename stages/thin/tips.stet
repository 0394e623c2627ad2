// Finds the path's thin tips, and which side of each is the inner one.
//
// A tip is thin for as long as its way in and its way out stay within a sliver of each other. There
// the least rounding can make them cross. Taken at its word, that swaps the tip's inside and
// outside, so the sides go by how the two ways part instead.
//
// The files of this folder each take one step:
// 1. way.stet follows one way from a sharp corner, until it leaves the other.
// 2. This file makes a Tip of the two ways: its stretch of the path, and its inner side.
// 3. marks.stet records the tips by segment. Those Marks are all that the other stages see of them.
// 4. flanks.stet trims the offset beside a marked segment.
// And stops.stet limits the work of steps 2 and 4, where a track that stands still makes many tips.

import ../../geometry/curve { Curve }
import ../../geometry/plane { distance }
import ../../geometry/spans { Span }
import ../input { Side }
import ../request { Request }
import ./stops { Budget }
import ./way { Exit, Place, Way }

// This goes from a place on a tip's way in, through the tip, to a place on its way out.
pub data Stretch { from: Place, to: Place }

pub const everywhere = Span { from: -F64.infinity(), to: F64.infinity() }

// Returns the part of one step's segment that's in the stretch.
pub fn Stretch.span_at(self, step: Int) -> Span? {
  from = if step == @from.step { @from.position } else { everywhere.from }
  to = if step == @to.step { @to.position } else { everywhere.to }
  if @from.step <= step <= @to.step and from < to { Span { from, to } } else { none }
}

pub data Tip {
  corner: Int,  // The index of the segment that starts at the tip.
  inner_side: Side,
  do_ways_part: Bool = true,
  thin: Stretch,

  // Where the two ways have their inner sides against each other. That's all of the thin stretch,
  // unless one way folds back on itself, as in a Z, and so lies against itself instead.
  paired: Stretch,
}

// Returns true if the way out leaves the tip, and comes back to it before the two ways part.
pub fn Tip.comes_back(self, request: Request) -> Bool {
  proved require request.has(@corner)

  (course, point) = (request.course_of(@corner), request.source[@corner].start)
  var has_left = false
  for step in @corner + course.size()..@thin.to.step {
    curve = request.source[course.index_of(step)]
    if not curve.stays_within(request.tolerance(), point) { has_left = true }
    if has_left and distance(curve.end, point) <= request.sliver() { return true }
  }

  false
}

// Returns true if a thin tip's ways can cross by more than the distance, but not by twice that.
pub fn may_cross_past_offset(request: Request) -> Bool {
  request.sliver() / 2.0 <= request.distance <= request.sliver()
}

pub data Tips {
  found: List<Tip>,   // They're in the order of their corners.
  is_complete: Bool,  // The budget allowed every corner.
}

pub spec fn Tip.is_on(self, request: Request) -> Bool {
  request.has(@corner) and request.course_start(@corner) <= @thin.from.step
}

pub fn tips_of(request: Request, take budget: Budget) -> Tips {
  claim every tip in result.found { tip.is_on(request) }

  var tips = Tips { found: [], is_complete: true }
  for corner in 0..request.source.size {
    before = request.segment_before(corner) else continue
    if is_plain(request.source[before], request.source[corner], request.sliver()) { continue }
    if not budget.allows(corner) {
      tips.is_complete = false
      continue
    }

    ways = Ways(before, corner, request)
    budget.charge(corner, ways.way_out, request)
    if (parted(ways, corner, request) else twisted_tip(before, corner, request)) is some(tip) {
      tips.found.push(tip)
    }
  }

  tips
}

// Returns true for a blunt corner, or one whose two segments soon part, without crossing first.
fn is_plain(first: Curve, second: Curve, sliver: F64) -> Bool {
  heading = first.heading_at(first.length)
  if heading.dot(second.heading) >= 0.0 { return true }

  // Lines would be four slivers apart at this length, and bending may take back one of those.
  sine = heading.cross(second.heading).abs()
  length = 4.0 * sliver / sine
  length <= min(first.length, second.length)
    and length * (first.curvature.abs() + second.curvature.abs()) <= sine / 2.0
}

// A corner's two ways, as far as they stay together. They have no exits if the path starts or ends
// before they part.
data Ways { way_in: Way, way_out: Way, exits: Exits? }

data Exits { exit_in: Exit, exit_out: Exit }

// Follows each way in turn, for as long as it stays near what's been followed of the other.
fn Ways.new(before: Int, after: Int, request: Request) -> Ways {
  proved require request.has(before), request.has(after)
  claim result.way_in.is_on(request) and result.way_out.is_on(request)
  claim if result.exits is some(exits) { request.course_start(after) <= exits.exit_in.place.step }

  course = request.course_of(after)
  (step_in, step_out) = course.steps_at(before, after)
  var way_in = Way.at_end_of(step_in, course), way_out = Way.at_start_of(step_out, course)
  loop {
    decreases 2 * course.end() - way_out.last

    reached = way_out.last
    exits = (way_in.follow_back(way_out, request), way_out.follow_on(way_in, request))
    (some(exit_in), some(exit_out)) = exits else return Ways { way_in, way_out, exits: none }
    if way_out.last == reached {
      return Ways { way_in, way_out, exits: Exits { exit_in, exit_out } }
    }
  }
}

// An exit is a sliver from the other way, so in slivers its leftness is 1 if it's squarely to one
// side, and 0 if it's straight past the tip or a fold. Near 0 the sign would be only rounding. This
// asks for about 24° to one side, which is a margin and not an exact bound. It goes with
// `fold_cosine`: past a corner that's just sharp enough to be a fold, the two feet add up to 0.45
// at most, and past a slightly sharper one they never reach this.
const least_leftness = 0.4

// Returns none if the ways don't part, or if neither leaves to a side of the other.
fn parted(ways: Ways, corner: Int, request: Request) -> Tip? {
  proved require ways.way_in.is_on(request), ways.way_out.is_on(request), request.has(corner)
  claim if result is some(tip) {
    tip.corner == corner
      and ways.exits is some(exits)
      and tip.thin.from.step == exits.exit_in.place.step
  }

  (way_in, way_out) = (ways.way_in, ways.way_out)
  Exits { exit_in, exit_out } = try ways.exits
  (feet_in, feet_out) = (way_in.feet(exit_out, request), way_out.feet(exit_in, request))
  is_folded = way_in.folds(request) or way_out.folds(request)
  thin = Stretch { from: exit_in.place, to: exit_out.place }
  paired = if is_folded {
    Stretch { from: (try feet_in.first()).place, to: (try feet_out.last()).place }
  } else {
    thin
  }

  // Whichever way is on the other's left, left is the inner side. One that leaves past the tip, or
  // past a fold, whose two feet cancel, is on neither side. If both do, it's only a step backward.
  for (exit, feet) in [(exit_out, feet_in), (exit_in, feet_out)] {
    leftness = feet.sum(foot => foot.leftness)
    is_past_tip = is_folded and exit.is_beside(request.source[corner].start, request)
    if is_past_tip or leftness.abs() < least_leftness * request.sliver() { continue }

    return Tip { corner, inner_side: if leftness > 0.0 { :left } else { :right }, thin, paired }
  }

  none
}

// Two segments that never get a sliver apart can still cross in a short loop, and then bend away
// from each other. The side that they bend to is the inner one.
fn twisted_tip(before: Int, after: Int, request: Request) -> Tip? {
  proved require request.has(before), request.has(after)

  // If they never part by more than rounding, then the path just retraces itself.
  (first, second) = (request.source[before], request.source[after])
  bend = first.curvature + second.curvature
  reach = min(first.length, second.length)
  if bend.abs() * reach * reach / 2.0 <= request.slack() { return none }

  // At a length x from the tip, they're about  x sine - bend x² / 2  apart.
  sine = first.heading_at(first.length).cross(second.heading)
  length = 2.0 * sine / bend
  width = length * sine.abs() / 4.0
  if not (0.0 < length < reach / 4.0 and width <= request.sliver()) { return none }

  // This is the loop, and as much again for good measure.
  (step_in, step_out) = request.course_of(after).steps_at(before, after)
  thin = Stretch {
    from: Place { step: step_in, position: first.length - 2.0 * length },
    to: Place { step: step_out, position: 2.0 * length },
  }

  Tip {
    corner: after,
    inner_side: if bend < 0.0 { :left } else { :right },
    do_ways_part: false,
    thin,
    paired: thin,
  }
}
