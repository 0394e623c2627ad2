// Makes the caller's segments into curves.

import ../geometry/curve { Curve }
import ../geometry/plane { Point }
import ./input { Path, Problem, Segment, Side }
import ./ranges { check_segment, check_start }

// Returns what's left of a segment's radius at the distance, if it's an arc that would shrink.
pub spec fn radius_left(path: Path, index: Int, side: Side, distance: F64) -> F64? {
  curvature = curvature_of(try path.segments.get(index), start_of(path, index))
  is_inside = if side is :left { curvature > 0.0 } else { curvature < 0.0 }
  if is_inside and distance > 0.0 { 1.0 / curvature.abs() - distance } else { none }
}

// Returns one over the segment's radius: positive if its center is on the left, and 0 for a line.
spec fn curvature_of(segment: Segment, start: Point) -> F64 {
  match segment {
    :line_to(_) => 0.0
    :arc_to(end, sweep) => {
      chord = (start - end).length()
      if chord == 0.0 or sweep.abs() < F64.epsilon() { return 0.0 }
      2.0 * (sweep / 2.0).sin() / chord
    }
    :arc_around(center, sweep) => {
      radius = (start - center).length()
      if radius == 0.0 or sweep.abs() < F64.epsilon() { return 0.0 }
      1.0.copysign(sweep) / radius
    }
  }
}

spec fn start_of(path: Path, index: Int) -> Point {
  if not 0 < index <= path.segments.size { return path.start }

  match path.segments[index - 1] {
    :line_to(end) | :arc_to(end, _) => end
    :arc_around(center, sweep) => Curve.around(start_of(path, index - 1), center, sweep).end
  }
}

pub fn curves_of(path: Path) -> List<Curve> fails Problem {
  claim if succeeds {
    result.size == path.segments.size and every index, curve in result {
      identical(curve.curvature, curvature_of(path.segments[index], start_of(path, index)))
    }
  }

  check_start(path.start)

  var curves = List<Curve>(), pen = path.start
  for index, segment in path.segments {
    invariant identical(pen, start_of(path, index))

    check_segment(segment, index)
    curve = curve_of(segment, pen)
    curves.push(curve)
    pen = curve.end
  }

  curves
}

fn curve_of(segment: Segment, start: Point) -> Curve {
  match segment {
    :line_to(end) => Curve.between(start, end, 0.0)
    :arc_to(end, sweep) => Curve.between(start, end, sweep)
    :arc_around(center, sweep) => Curve.around(start, center, sweep)
  }
}
