// One type for both lines and arcs.
//
// A curve is described from its start, and never from its center. The center of a nearly straight
// arc is so far away that anything measured from there is lost to rounding.

import math { pi, tau }
import ./plane { Point, Vector, distance, left_of, rotated }

// A position on a curve is the length along it from its start.
pub data Curve {
  start: Point,
  end: Point,
  heading: Vector,  // The direction at the start, with length 1.
  curvature: F64,   // One over the radius: positive to the left, and 0 for a line.
  length: F64,
}

pub fn Curve.new(start: Point, heading: Vector, curvature: F64, length: F64) -> Curve {
  curve = Curve { start, end: start, heading, curvature, length }
  Curve { ..curve, end: curve.point_at(length) }
}

// Returns the curve between two points that turns through `sweep` radians on the way.
pub fn Curve.between(start: Point, end: Point, sweep: F64) -> Curve {
  chord = distance(start, end)
  if chord == 0.0 { return Curve { ..Curve.dot(start), end } }

  direction = (end - start) / chord
  if sweep.abs() < F64.epsilon() {
    return Curve { start, end, heading: direction, curvature: 0.0, length: chord }
  }

  curvature = 2.0 * (sweep / 2.0).sin() / chord
  heading = rotated(direction, -sweep / 2.0)
  Curve { start, end, heading, curvature, length: sweep / curvature }
}

// Returns the arc that goes `sweep` radians counterclockwise around a center.
pub fn Curve.around(start: Point, center: Point, sweep: F64) -> Curve {
  radius = distance(start, center)
  if radius == 0.0 { return Curve.dot(start) }

  turn = 1.0.copysign(sweep)
  curvature = if sweep.abs() < F64.epsilon() { 0.0 } else { turn / radius }
  Curve(start, left_of(start - center) / radius * turn, curvature, sweep.abs() * radius)
}

// A curve with no length, whose heading means nothing.
fn Curve.dot(at: Point) -> Curve { Curve(at, Vector { x: 1.0, y: 0.0 }, 0.0, 0.0) }

pub fn Curve.is_line(self) -> Bool { @curvature == 0.0 }

pub fn Curve.sweep(self) -> F64 { @curvature * @length }

pub fn Curve.point_at(self, position: F64) -> Point {
  if @is_line() { return @start + @heading * position }

  half_turn = @curvature * position / 2.0
  @start + rotated(@heading, half_turn) * (2.0 * half_turn.sin() / @curvature)
}

pub fn Curve.heading_at(self, position: F64) -> Vector {
  if @is_line() { @heading } else { rotated(@heading, @curvature * position) }
}

pub fn Curve.middle(self) -> Point { @point_at(@length / 2.0) }

// Returns the stretch between two positions.
pub fn Curve.between_positions(self, from: F64, to: F64) -> Curve {
  Curve {
    start: @point_at(from),
    end: if to == @length { @end } else { @point_at(to) },
    heading: @heading_at(from),
    curvature: @curvature,
    length: to - from,
  }
}

pub fn Curve.reversed(self) -> Curve {
  Curve { ..self, start: @end, end: @start, heading: -@heading_at(@length), curvature: -@curvature }
}

pub fn Curve.halves(self) -> (Curve, Curve) {
  (@between_positions(0.0, @length / 2.0), @between_positions(@length / 2.0, @length))
}

// Returns the position of the curve's nearest point to `target`.
pub fn Curve.nearest_position(self, target: Point) -> F64 {
  if @is_line() { return (target - @start).dot(@heading).clamp(0.0, @length) }

  position = @within_one_turn(@angle_to(target) / @curvature.abs())
  if position <= @length { return position }

  if distance(target, @start) <= distance(target, @end) { 0.0 } else { @length }
}

pub fn Curve.distance_to(self, target: Point) -> F64 {
  distance(target, @point_at(@nearest_position(target)))
}

// Returns true if no point of the curve is more than `radius` from `target`.
pub fn Curve.stays_within(self, radius: F64, target: Point) -> Bool {
  if not (distance(target, @end) <= radius and distance(target, @start) <= radius) { return false }
  if @is_line() { return true }

  // A circle's farthest point is on the other side of its center.
  farthest = @within_one_turn((@angle_to(target) + pi) / @curvature.abs())
  farthest > @length or distance(target, @point_at(farthest)) <= radius
}

// Returns the point with the least x.
pub fn Curve.leftmost(self) -> Point {
  if not @is_line() {
    // A circle heads straight up or down there.
    upright = Vector { x: 0.0, y: -(1.0.copysign(@curvature)) }
    position = @within_one_turn(@heading.cross(upright).atan2(@heading.dot(upright)) / @curvature)
    if position <= @length { return @point_at(position) }
  }

  if @start.x <= @end.x { @start } else { @end }
}

// Returns the parallel curve that lies `shift` to the left, or to the right if that's negative.
// Returns none for an arc that would be left with no radius.
pub fn Curve.shifted(self, shift: F64) -> Curve? {
  stretch = 1.0 - @curvature * shift
  if stretch <= 0.0 { return none }

  Curve {
    start: @start + left_of(@heading) * shift,
    end: @end + left_of(@heading_at(@length)) * shift,
    heading: @heading,
    curvature: @curvature / stretch,
    length: @length * stretch,
  }
}

// Returns the positions where the curve crosses the whole line or circle that `other` lies on, in
// no order. A near miss counts too, since rounding can't tell one from a touch.
pub fn Curve.crossings(self, other: Curve) -> List<F64> {
  // Working from close by keeps a small circle from being lost beside a long curve.
  base = @nearest_position(other.start)
  from_other = @point_at(base) - other.start
  heading = @heading_at(base)

  // With v measured from its start, `other` is where  normal·v - curvature |v|² / 2  is zero. With
  // u = 2 tan(turn / 2) / curvature, or just the length on a line, that's a u² + b u + c = 0 here.
  normal = left_of(other.heading)
  gradient = normal - from_other * other.curvature
  c = normal.dot(from_other) - other.curvature * from_other.length_squared() / 2.0
  b = gradient.dot(heading)
  a = (@curvature * (@curvature * c / 2.0 + heading.cross(gradient)) - other.curvature) / 2.0

  // This form of the roots loses nothing when a is small. One that doesn't exist comes out as an
  // infinity or a NaN, and so falls outside the curve.
  q = -(b + max(b * b - 4.0 * a * c, 0.0).sqrt().copysign(b)) / 2.0
  var positions = List<F64>()
  for u in [c / q, q / a] {
    position = if @is_line() {
      base + u
    } else {
      @within_one_turn(base + 2.0 * (@curvature * u / 2.0).atan() / @curvature)
    }

    if 0.0 < position < @length { positions.push(position) }
  }

  positions
}

// Returns the angle at an arc's center from its start to the target, in the direction of travel.
fn Curve.angle_to(self, target: Point) -> F64 {
  ahead = (target - @start).dot(@heading)
  (ahead * @curvature.abs()).atan2(1.0 - @curvature * @heading.cross(target - @start))
}

// Brings a position on an arc's circle into the first turn after its start.
fn Curve.within_one_turn(self, position: F64) -> F64 { position.floor_mod(tau / @curvature.abs()) }
