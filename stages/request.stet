// What the caller asks for, checked and put in the form that the later stages use.

import ../geometry/bounds { Bounds }
import ../geometry/curve { Curve }
import ../geometry/tree { Tree }
import ./course { Course }
import ./input { Path, Problem, Side }
import ./precision { Precision }
import ./ranges { check_ranges, is_sound }
import ./segments { curves_of, radius_left }
import ./weld { welded }

pub data Request {
  source: List<Curve>,  // One for each segment. Those too short to have a direction have no length.
  tree: Tree,           // This finds the segments that are near a curve.
  side: Side,
  distance: F64,
  precision: Precision,

  // A path has neither of these.
  outlines: List<Course> = [],
  outline_of: List<Int> = [],  // For each segment, the index of the outline that it's on.
}
  where tree.item_count == source.size
    and outlines.all(outline => outline.is_closed and outline.to <= source.size)
    and every index, at in outline_of {
      0 <= at < outlines.size and outlines[at].from <= index < outlines[at].to
    }

pub fn Request.new(path: Path, side: Side, distance: F64, tolerance: F64?) -> Request
    fails Problem {
  claim if succeeds {
    result.source.size == path.segments.size and result.outline_of.is_empty()
  }

  claim if succeeds { is_sound(path) and 0.0 <= distance <= 1e100 }
  claim if succeeds and tolerance is some(given) { result.tolerance() == given and given > 0.0 }
  claim if is_sound(path) and 0.0 <= distance <= 1e100 and tolerance is none { succeeds }
  claim if succeeds { 0.0 <= result.slack() <= result.tolerance() }
  claim if succeeds {
    every index, curve in result.source {
      result.collapses(curve)
        == (radius_left(path, index, side, distance) is some(left) and left <= result.slack())
    }
  }

  check_ranges(distance, tolerance)
  curves = curves_of(path)
  precision = Precision(curves, distance, tolerance)
  source = welded(curves, precision.sliver())
  Request { tree: Tree(source.map(Bounds.of)), source, side, distance, precision }
}

// Each outline has to end at its start, and have no repeated points.
pub fn Request.around(
  outlines: [List<Curve>],
  side: Side,
  distance: F64,
  precision: Precision,
) -> Request {
  proved require every curves in outlines { not curves.is_empty() }
  claim result.outlines.size == outlines.size
  claim result.source.size == outlines.sum(curves => curves.size)
  claim identical(result.tolerance(), precision.tolerance)

  var source = List<Curve>(), courses = List<Course>(), outline_of = List<Int>()
  for curves in outlines {
    from = source.size
    source.extend(curves)
    outline_of.grow_by(curves.size, courses.size)
    courses.push(Course { from, to: source.size, is_closed: true })
  }

  Request {
    tree: Tree(source.map(Bounds.of)),
    source,
    side,
    distance,
    precision,
    outlines: courses,
    outline_of,
  }
}

pub fn Request.tolerance(self) -> F64 { @precision.tolerance }

pub fn Request.slack(self) -> F64 { @precision.slack }

pub fn Request.sliver(self) -> F64 { @precision.sliver() }

// Returns how far the offset lies to the left of the source.
pub fn Request.shift(self) -> F64 {
  if @side is :left { @distance } else { -@distance }
}

pub spec fn Request.has(self, index: Int) -> Bool { 0 <= index < @source.size }

pub spec fn Request.course_start(self, index: Int) -> Int {
  if @outline_of.get(index) is some(at) { @outlines[at].from } else { 0 }
}

pub fn Request.course_of(self, index: Int) -> Course {
  proved require @has(index)
  claim result.from <= index < result.to <= @source.size

  at = @outline_of.get(index) else return Course { from: 0, to: @source.size, is_closed: false }
  @outlines[at]
}

// Returns the index of the segment that leads into the corner at the start of another, if there's a
// corner there. A repeated point has none.
pub fn Request.segment_before(self, index: Int) -> Int? {
  proved require @has(index)
  claim if result is some(before) {
    @has(before) and (before < index or index < @outline_of.size)
  }

  if @source[index].length == 0.0 { return none }
  course = @course_of(index)
  if course.is_closed and index == course.from { return course.to - 1 }
  @source[..index].find_last_where(curve => curve.length != 0.0)
}

// Returns true for an arc that would shrink to no radius, or to one that may be only rounding.
pub fn Request.collapses(self, curve: Curve) -> Bool {
  is_inside = if @side is :left { curve.curvature > 0.0 } else { curve.curvature < 0.0 }
  is_inside and @distance > 0.0 and 1.0 / curve.curvature.abs() - @distance <= @slack()
}
