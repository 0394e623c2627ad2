// Measures what closed curves enclose.

import ./curve { Curve }
import ./plane { point }

// Returns the area that the curves go counterclockwise around, with lines across any gaps.
pub fn area_of(curves: [Curve]) -> F64 {
  base = curves.first()?.start else return 0.0
  var twice = 0.0, pen = point(0, 0)
  for curve in curves {
    (start, end, sweep) = (curve.start - base, curve.end - base, curve.sweep())

    // The exact form would lose a nearly straight arc's bulge to rounding.
    bulge = if sweep.abs() < 1e-3 {
      sweep / 6.0 - sweep.powi(3) / 120.0
    } else {
      (sweep - sweep.sin()) / (sweep * sweep)
    }

    twice += pen.cross(start) + start.cross(end) + bulge * curve.length * curve.length
    pen = end
  }

  twice / 2.0
}

// Returns true if a curve crosses a line an odd number of times. Two curves that share an end agree
// on which side that is, so a closed outline's total is right even if the line goes through its
// corners or along its edges. Only the line's own ends have to be clear of it.
pub fn crosses_oddly(curve: Curve, line: Curve) -> Bool {
  cuts = [0.0] + curve.crossings(line).sorted() + [curve.length]
  var is_odd = false, was_left = line.heading.cross(curve.start - line.start) > 0.0
  for at, cut in cuts {
    beyond = cuts.get(at + 1).map(next => curve.point_at((cut + next) / 2.0)) else curve.end
    is_left = line.heading.cross(beyond - line.start) > 0.0
    along = line.heading.dot(curve.point_at(cut) - line.start)
    if is_left != was_left and 0.0 < along < line.length { is_odd = not is_odd }
    was_left = is_left
  }

  is_odd
}
