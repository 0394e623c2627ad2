// What the caller asks for, checked and put in the form that the later stages use.

import math { tau }
import ../geometry/bounds { Bounds }
import ../geometry/curve { Curve }
import ../geometry/plane { Point }
import ../geometry/tree { Tree }
import ./course { Course }

pub data Path { start: Point, segments: List<Segment> }

// A segment starts where the one before it ends. A sweep is in radians, counterclockwise.
pub type Segment =
  | line_to(Point)
  | arc_to(Point, F64)      // Its end, and a sweep of less than a full turn.
  | arc_around(Point, F64)  // Its center, and a sweep of at most a full turn.

// As seen by someone who walks along the path, with the y axis pointing up.
pub type Side = left | right

pub fn opposite_of(side: Side) -> Side {
  if side is :left { :right } else { :left }
}

pub type Problem =
  | bad_start
  | bad_point(Int)  // This holds the segment's index, and so does the next.
  | bad_sweep(Int)
  | bad_distance
  | bad_tolerance
  | tolerance_too_fine(F64)  // This holds the finest that would do.

pub Problem is Shown {
  fn text(self) -> Text {
    match self {
      :bad_start => "the path's start needs coordinates from -1e100 to 1e100"
      :bad_point(index) => "segment {index} needs coordinates from -1e100 to 1e100"
      :bad_sweep(index) =>
        "segment {index} needs a sweep of under a full turn, or up to one if it's around a center"
      :bad_distance => "the distance has to be from 0 to 1e100"
      :bad_tolerance => "the tolerance has to be above 0 and at most 1e100"
      :tolerance_too_fine(finest) => "at this size, the tolerance has to be at least {finest}"
    }
  }
}

// Lengths and curvatures get squared, which would overflow far outside this range.
const largest = 1e100
const smallest = 1e-100

// Rounding moves a computed point by a few epsilons of the drawing's size. This is well above that.
const slack_in_epsilons = 64.0

// Trimming and joining may each move a point by several slacks, which the tolerance has to cover.
const finest_tolerance_in_slacks = 32.0

pub data Request {
  source: List<Curve>,  // One for each segment. Those too short to have a direction have no length.
  tree: Tree,           // This finds the segments that are near a curve.
  side: Side,
  distance: F64,
  tolerance: F64,
  slack: F64,  // Differences smaller than this may be nothing but rounding.

  // These are the closed outlines, and then the one that each segment is on. A path has none.
  outlines: List<Course> = [],
  rings: List<Course> = [],
}
  where tree.item_count == source.size
    and outlines.all(ring => ring.to <= source.size)
    and every index, ring in rings {
      ring.is_closed and ring.from <= index < ring.to <= source.size
    }

pub data Precision { tolerance: F64, slack: F64 }

// Returns true if all of the path's numbers are in range. A NaN never is.
pub spec fn is_sound(path: Path) -> Bool {
  is_sound_point(path.start) and every segment in path.segments { is_sound_segment(segment) }
}

spec fn is_sound_point(at: Point) -> Bool { -1e100 <= at.x <= 1e100 and -1e100 <= at.y <= 1e100 }

spec fn is_sound_segment(segment: Segment) -> Bool {
  match segment {
    :line_to(end) => is_sound_point(end)
    :arc_to(end, sweep) => is_sound_point(end) and -tau < sweep < tau
    :arc_around(center, sweep) => is_sound_point(center) and -tau <= sweep <= tau
  }
}

// Returns what's left of a segment's radius at the distance, if it's an arc that would shrink.
pub spec fn radius_left(path: Path, index: Int, side: Side, distance: F64) -> F64? {
  curvature = curvature_of(try path.segments.get(index), start_of(path, index))
  is_inside = if side is :left { curvature > 0.0 } else { curvature < 0.0 }
  if is_inside and distance > 0.0 { 1.0 / curvature.abs() - distance } else { none }
}

// Returns one over the segment's radius: positive if its center is on the left, and 0 for a line.
spec fn curvature_of(segment: Segment, start: Point) -> F64 {
  match segment {
    :line_to(_) => 0.0
    :arc_to(end, sweep) => {
      chord = (start - end).length()
      if chord == 0.0 or sweep.abs() < F64.epsilon() { return 0.0 }
      2.0 * (sweep / 2.0).sin() / chord
    }
    :arc_around(center, sweep) => {
      radius = (start - center).length()
      if radius == 0.0 or sweep.abs() < F64.epsilon() { return 0.0 }
      1.0.copysign(sweep) / radius
    }
  }
}

spec fn start_of(path: Path, index: Int) -> Point {
  if not 0 < index <= path.segments.size { return path.start }

  match path.segments[index - 1] {
    :line_to(end) | :arc_to(end, _) => end
    :arc_around(center, sweep) => Curve.around(start_of(path, index - 1), center, sweep).end
  }
}

pub fn Request.new(path: Path, side: Side, distance: F64, tolerance: F64?) -> Request
    fails Problem {
  claim if succeeds {
    result.source.size == path.segments.size and result.rings.is_empty()
  }

  claim if succeeds { is_sound(path) and 0.0 <= distance <= 1e100 }
  claim if succeeds and tolerance is some(given) { result.tolerance == given and given > 0.0 }
  claim if is_sound(path) and 0.0 <= distance <= 1e100 and tolerance is none { succeeds }
  claim if succeeds { 0.0 <= result.slack <= result.tolerance }
  claim if succeeds {
    every index, curve in result.source {
      result.collapses(curve)
        == (radius_left(path, index, side, distance) is some(left) and left <= result.slack)
    }
  }

  check_ranges(distance, tolerance)
  curves = curves_of(path)
  Precision { tolerance: chosen, slack } = Precision(curves, distance, tolerance)
  source = welded(curves, chosen / 8.0)
  Request { tree: Tree(source.map(Bounds.of)), source, side, distance, tolerance: chosen, slack }
}

// Each outline has to end at its start, and have no repeated points.
pub fn Request.around(
  outlines: [List<Curve>],
  side: Side,
  distance: F64,
  precision: Precision,
) -> Request {
  proved require every curves in outlines { not curves.is_empty() }
  claim result.outlines.size == outlines.size
  claim result.source.size == outlines.sum(curves => curves.size)
  claim identical(result.tolerance, precision.tolerance)

  var source = List<Curve>(), courses = List<Course>(), rings = List<Course>()
  for curves in outlines {
    from = source.size
    source.extend(curves)
    course = Course { from, to: source.size, is_closed: true }
    courses.push(course)
    rings.grow_by(curves.size, course)
  }

  Precision { tolerance, slack } = precision
  Request {
    tree: Tree(source.map(Bounds.of)),
    source,
    side,
    distance,
    tolerance,
    slack,
    outlines: courses,
    rings,
  }
}

pub fn check_ranges(distance: F64, tolerance: F64?) fails Problem {
  if not (0.0 <= distance <= largest) { fail :bad_distance }
  if tolerance is some(given) and not (0.0 < given <= largest) { fail :bad_tolerance }
}

pub fn Precision.new(curves: [Curve], distance: F64, tolerance: F64?) -> Precision fails Problem {
  slack = slack_in_epsilons * F64.epsilon() * (size_of(curves) + distance)
  finest = finest_tolerance_in_slacks * slack
  if tolerance is some(given) and given < finest { fail :tolerance_too_fine(finest) }

  Precision { tolerance: tolerance else max(distance / 1e6, finest), slack }
}

// Returns how far the offset lies to the left of the source.
pub fn Request.shift(self) -> F64 {
  if @side is :left { @distance } else { -@distance }
}

pub spec fn Request.has(self, index: Int) -> Bool { 0 <= index < @source.size }

pub spec fn Request.course_start(self, index: Int) -> Int { @rings.get(index)?.from else 0 }

pub fn Request.course_of(self, index: Int) -> Course {
  proved require @has(index)
  claim result.from <= index < result.to <= @source.size

  @rings.get(index) else Course { from: 0, to: @source.size, is_closed: false }
}

// Returns the index of the segment that leads into the corner at the start of another, if there's a
// corner there. A repeated point has none.
pub fn Request.segment_before(self, index: Int) -> Int? {
  proved require @has(index)
  claim if result is some(before) { @has(before) and (before < index or index < @rings.size) }

  if @source[index].length == 0.0 { return none }
  if @rings.get(index) is some(ring) and index == ring.from { return ring.to - 1 }
  @source[..index].find_last_where(curve => curve.length != 0.0)
}

// Returns true for an arc that would shrink to no radius, or to one that may be only rounding.
pub fn Request.collapses(self, curve: Curve) -> Bool {
  is_inside = if @side is :left { curve.curvature > 0.0 } else { curve.curvature < 0.0 }
  is_inside and @distance > 0.0 and 1.0 / curve.curvature.abs() - @distance <= @slack
}

// Returns the length of a piece or a gap that's too small to matter to the caller.
pub fn Request.sliver(self) -> F64 { @tolerance / 8.0 }

pub fn curves_of(path: Path) -> List<Curve> fails Problem {
  claim if succeeds {
    result.size == path.segments.size and every index, curve in result {
      identical(curve.curvature, curvature_of(path.segments[index], start_of(path, index)))
    }
  }

  if not is_in_range(path.start) { fail :bad_start }

  var curves = List<Curve>(), pen = path.start
  for index, segment in path.segments {
    invariant identical(pen, start_of(path, index))

    curve = curve_of(segment, pen, index)
    curves.push(curve)
    pen = curve.end
  }

  curves
}

fn curve_of(segment: Segment, start: Point, index: Int) -> Curve fails Problem {
  match segment {
    :line_to(end) => {
      if not is_in_range(end) { fail :bad_point(index) }
      Curve.between(start, end, 0.0)
    }
    :arc_to(end, sweep) => {
      if not is_in_range(end) { fail :bad_point(index) }
      if not (sweep.abs() < tau) { fail :bad_sweep(index) }
      Curve.between(start, end, sweep)
    }
    :arc_around(center, sweep) => {
      if not is_in_range(center) { fail :bad_point(index) }
      if not (sweep.abs() <= tau) { fail :bad_sweep(index) }
      Curve.around(start, center, sweep)
    }
  }
}

fn is_in_range(point: Point) -> Bool { point.x.abs() <= largest and point.y.abs() <= largest }

// Takes the length from each segment that stays within `radius` of one point, and closes the gap.
// Such a segment is a repeated point and its direction is noise, but the corners at its ends would
// be bridged at full size, perhaps around to the wrong side of the path.
pub fn welded(curves: [Curve], radius: F64) -> List<Curve> {
  claim result.size == curves.size
  claim every index, curve in curves {
    if curve.is_line() {
      result[index].is_line()
    } else {
      identical(result[index].curvature, curve.curvature)
    }
  }

  first = curves.first() else return []
  var kept = List<Curve>(), pen = first.start
  for curve in curves {
    lag = pen - curve.start
    moved = if curve.stays_within(radius, pen) {
      Curve { ..curve, start: pen, end: pen, length: 0.0 }
    } else if curve.is_line() {
      Curve.between(pen, curve.end, 0.0)
    } else {
      // An arc moves whole, since moving one end could change its radius a great deal.
      Curve { ..curve, start: pen, end: curve.end + lag }
    }

    kept.push(moved)
    pen = moved.end
  }

  kept
}

// Returns a number that no coordinate or length in the path exceeds.
fn size_of(curves: [Curve]) -> F64 {
  claim result >= smallest

  var size = smallest
  for curve in curves {
    size = size.max_ignoring_nan(curve.start.max_abs_component() + curve.length)
  }

  size
}
