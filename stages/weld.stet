// Merges the points of a path that nearly repeat.

import ../geometry/curve { Curve }

// Takes the length from each segment that stays within `radius` of one point, and closes the gap.
// Such a segment is a repeated point and its direction is noise, but the corners at its ends would
// be bridged at full size, perhaps around to the wrong side of the path.
pub fn welded(curves: [Curve], radius: F64) -> List<Curve> {
  claim result.size == curves.size
  claim every index, curve in curves {
    if curve.is_line() {
      result[index].is_line()
    } else {
      identical(result[index].curvature, curve.curvature)
    }
  }

  first = curves.first() else return []
  var kept = List<Curve>(), pen = first.start
  for curve in curves {
    lag = pen - curve.start
    moved = if curve.stays_within(radius, pen) {
      Curve { ..curve, start: pen, end: pen, length: 0.0 }
    } else if curve.is_line() {
      Curve.between(pen, curve.end, 0.0)
    } else {
      // An arc moves whole, since moving one end could change its radius a great deal.
      Curve { ..curve, start: pen, end: curve.end + lag }
    }

    kept.push(moved)
    pen = moved.end
  }

  kept
}
