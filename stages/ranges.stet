// Refuses the numbers that are out of range.

import math { tau }
import ../geometry/plane { Point }
import ./input { Path, Problem, Segment }

// Lengths and curvatures get squared, which would overflow far outside this range.
const largest = 1e100

// Returns true if all of the path's numbers are in range. A NaN never is.
pub spec fn is_sound(path: Path) -> Bool {
  is_sound_point(path.start) and every segment in path.segments { is_sound_segment(segment) }
}

spec fn is_sound_point(at: Point) -> Bool { -1e100 <= at.x <= 1e100 and -1e100 <= at.y <= 1e100 }

spec fn is_sound_segment(segment: Segment) -> Bool {
  match segment {
    :line_to(end) => is_sound_point(end)
    :arc_to(end, sweep) => is_sound_point(end) and -tau < sweep < tau
    :arc_around(center, sweep) => is_sound_point(center) and -tau <= sweep <= tau
  }
}

pub fn check_ranges(distance: F64, tolerance: F64?) fails Problem {
  if not (0.0 <= distance <= largest) { fail :bad_distance }
  if tolerance is some(given) and not (0.0 < given <= largest) { fail :bad_tolerance }
}

pub fn check_start(start: Point) fails Problem {
  if not is_in_range(start) { fail :bad_start }
}

pub fn check_segment(segment: Segment, index: Int) fails Problem {
  match segment {
    :line_to(end) => if not is_in_range(end) { fail :bad_point(index) }
    :arc_to(end, sweep) => {
      if not is_in_range(end) { fail :bad_point(index) }
      if not (sweep.abs() < tau) { fail :bad_sweep(index) }
    }
    :arc_around(center, sweep) => {
      if not is_in_range(center) { fail :bad_point(index) }
      if not (sweep.abs() <= tau) { fail :bad_sweep(index) }
    }
  }
}

fn is_in_range(point: Point) -> Bool { point.x.abs() <= largest and point.y.abs() <= largest }
