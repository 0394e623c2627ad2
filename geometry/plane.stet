// Points and directions in the plane. The y axis points up, so left is counterclockwise.

import vectors { Vec2 }

pub type Point = Vec2<F64>

// A difference between two points, or a direction.
pub type Vector = Vec2<F64>

pub fn point(x: F64, y: F64) -> Point { Point { x, y } }

pub fn distance(a: Point, b: Point) -> F64 { (a - b).length() }

// Turns a vector a quarter turn to the left.
pub fn left_of(vector: Vector) -> Vector { Vector { x: -vector.y, y: vector.x } }

pub fn rotated(vector: Vector, angle: F64) -> Vector {
  vector * angle.cos() + left_of(vector) * angle.sin()
}
