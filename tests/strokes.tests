// The model's lines and arcs, by centers and angles. They share no geometry with the package.

import math { pi, tau }
import parallels { Path, Piece, Point, point }

// A line has a sweep of zero, and no use for its center.
pub data Stroke { start: Point, end: Point, center: Point, sweep: F64 }

pub fn gap(a: Point, b: Point) -> F64 { (a.x - b.x).hypot(a.y - b.y) }

pub fn bearing(from: Point, to: Point) -> F64 { (to.y - from.y).atan2(to.x - from.x) }

pub fn step(from: Point, angle: F64, length: F64) -> Point {
  point(from.x + length * angle.cos(), from.y + length * angle.sin())
}

pub fn strokes_of(path: Path) -> List<Stroke> {
  var strokes = List<Stroke>(), start = path.start
  for segment in path.segments {
    stroke = match segment {
      :line_to(end) => Stroke { start, end, center: start, sweep: 0.0 }
      :arc_to(end, sweep) if end == start or sweep.abs() < F64.epsilon() => Stroke {
        start,
        end,
        center: start,
        sweep: 0.0,
      }
      :arc_to(end, sweep) => {
        rise = gap(start, end) / 2.0 / (sweep / 2.0).tan()
        center = step((start + end) / 2.0, bearing(start, end) + pi / 2.0, rise)
        Stroke { start, end, center, sweep }
      }
      :arc_around(center, sweep) => {
        end = step(center, bearing(center, start) + sweep, gap(center, start))
        Stroke { start, end, center, sweep }
      }
    }

    strokes.push(stroke)
    start = stroke.end
  }

  strokes
}

pub fn stroke_of(piece: Piece) -> Stroke {
  match piece.shape {
    :line => Stroke { start: piece.start, end: piece.end, center: piece.start, sweep: 0.0 }
    :arc(arc) => Stroke { start: piece.start, end: piece.end, center: arc.center, sweep: arc.sweep }
  }
}

pub fn Stroke.radius(self) -> F64 { gap(@center, @start) }

// The center of such an arc is too far away to measure from, so it goes by its ends and its sweep.
pub fn Stroke.is_flat(self) -> Bool { @sweep.abs() < 1.0 and @radius() > 100.0 }

pub fn Stroke.length(self) -> F64 {
  if @sweep == 0.0 { gap(@start, @end) } else { @radius() * @sweep.abs() }
}

// Returns the size of the numbers that go into working with the stroke.
pub fn Stroke.extent(self) -> F64 {
  @end.length() + if @is_flat() { 0.0 } else { @radius() }
}

pub fn Stroke.slid(self, by: Point) -> Stroke {
  Stroke { ..self, start: @start + by, end: @end + by, center: @center + by }
}

pub fn Stroke.backward(self) -> Stroke {
  Stroke { ..self, start: @end, end: @start, sweep: -@sweep }
}

pub fn Stroke.at(self, part: F64) -> Point {
  if @sweep == 0.0 { return @start + (@end - @start) * part }
  if @is_flat() {
    chord = gap(@start, @end) * (@sweep * part / 2.0).sin() / (@sweep / 2.0).sin()
    return step(@start, @direction(part / 2.0), chord)
  }

  step(@center, bearing(@center, @start) + @sweep * part, @radius())
}

pub fn Stroke.direction(self, part: F64) -> F64 {
  if @sweep == 0.0 or @is_flat() { return bearing(@start, @end) + @sweep * (part - 0.5) }
  bearing(@center, @start) + @sweep * part + @sweep.sign() * pi / 2.0
}

// Returns how far a point is to the left of the stroke's whole line or circle.
pub fn Stroke.leftness(self, at: Point) -> F64 {
  if @sweep == 0.0 {
    return (@end - @start).cross(at - @start) / gap(@start, @end)
  }

  if @is_flat() {
    // That's (r² - g²) / (r + g), where g is the gap to the center, without the large terms.
    power = (@end - @start).cross(at - @start) / (@sweep / 2.0).tan() - (at - @start).dot(at - @end)
    return power / (@radius() + gap(@center, at)) * @sweep.sign()
  }

  (@radius() - gap(@center, at)) * @sweep.sign()
}

pub fn Stroke.gap_to(self, at: Point) -> F64 {
  is_beside = if @sweep == 0.0 {
    (at - @start).dot(@end - @start) > 0.0 and (at - @end).dot(@start - @end) > 0.0
  } else if @is_flat() {
    (bearing(@start, at) - @direction(0)).cos() > 0.0
      and (bearing(@end, at) - @direction(1)).cos() < 0.0
  } else {
    ((bearing(@center, at) - bearing(@center, @start)) * @sweep.sign()).floor_mod(tau)
      < @sweep.abs()
  }

  if is_beside { @leftness(at).abs() } else { min(gap(at, @start), gap(at, @end)) }
}

pub fn Stroke.farthest_from(self, at: Point) -> F64 {
  opposite = ((bearing(at, @center) - bearing(@center, @start)) * @sweep.sign()).floor_mod(tau)
  if opposite < @sweep.abs() { return gap(at, @center) + @radius() }

  max(gap(at, @start), gap(at, @end))
}
