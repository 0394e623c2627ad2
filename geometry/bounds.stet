// Rectangles at any angle. A stretch of a smooth path fills one almost exactly, which lets a search
// pass over segments that are only barely too far away. Upright boxes would be too loose for that.

import math { pi }
import ./curve { Curve }
import ./plane { Point, Vector, left_of, point }

pub data Bounds {
  center: Point,
  axis: Vector,  // It has length 1.
  half: Vector,  // Half the size along the axis, and half the size across it.
}

pub fn Bounds.of(curve: Curve) -> Bounds {
  axis = curve.heading_at(curve.length / 2.0)
  if curve.is_line() {
    return Bounds { center: curve.middle(), axis, half: point(curve.length / 2.0, 0) }
  }

  // The arc's middle is on one side of the rectangle, and its ends are on the opposite side.
  sweep = curve.sweep().abs()
  half_rise = (sweep / 4.0).sin().powi(2) / curve.curvature
  Bounds {
    center: curve.middle() + left_of(axis) * half_rise,
    axis,
    half: point((min(sweep, pi) / 2.0).sin() / curve.curvature.abs(), half_rise.abs()),
  }
}

pub fn Bounds.at(center: Point) -> Bounds {
  Bounds { center, axis: point(1, 0), half: point(0, 0) }
}

// Returns a rectangle that holds all the parts, and lies the way that they're spread out.
pub fn Bounds.around(parts: [Bounds]) -> Bounds {
  require not parts.is_empty()

  base = parts[0].center
  axis = main_axis(parts)
  var low = point(0, 0), high = point(0, 0)
  for part in parts {
    center = in_frame(part.center - base, axis)
    half = part.half_in_frame(axis)
    low = low.min(center - half)
    high = high.max(center + half)
  }

  middle = (low + high) / 2.0
  Bounds { center: base + axis * middle.x + left_of(axis) * middle.y, axis, half: high - middle }
}

// Returns the square of a distance that's at most the one between the two rectangles.
pub fn Bounds.gap_squared(self, other: Bounds) -> F64 {
  max(@gap_squared_in_own_frame(other), other.gap_squared_in_own_frame(self))
}

// Returns where a point is along and across the rectangle, from its center.
pub fn Bounds.locate(self, at: Point) -> Vector { in_frame(at - @center, @axis) }

fn Bounds.gap_squared_in_own_frame(self, other: Bounds) -> F64 {
  gap = @locate(other.center).abs() - @half - other.half_in_frame(@axis)
  gap.max(point(0, 0)).length_squared()
}

fn Bounds.half_in_frame(self, axis: Vector) -> Vector {
  turn = in_frame(@axis, axis).abs()
  point(@half.x * turn.x + @half.y * turn.y, @half.x * turn.y + @half.y * turn.x)
}

fn in_frame(vector: Vector, axis: Vector) -> Vector { point(axis.dot(vector), axis.cross(vector)) }

// Directions are summed with their angles doubled, so that opposite ones agree instead of
// canceling.
fn main_axis(parts: [Bounds]) -> Vector {
  var mean = point(0, 0), sum = point(0, 0)
  for part in parts { mean += (part.center - parts[0].center) / F64(parts.size) }
  for part in parts {
    sum += squared(part.center - parts[0].center - mean) + squared(part.axis * part.half.x)
  }

  angle = sum.y.atan2(sum.x) / 2.0
  point(angle.cos(), angle.sin())
}

// Squares a vector as a complex number.
fn squared(v: Vector) -> Vector { point(v.x * v.x - v.y * v.y, 2.0 * v.x * v.y) }
