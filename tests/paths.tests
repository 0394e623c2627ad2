// Families of generated paths.

import math { pi, tau }
import parallels { Path, Point, Segment, point }
import random { Rng }
import ./strokes { step, strokes_of }

pub fn from_origin(segments: [Segment]) -> Path { Path { start: point(0, 0), segments } }

pub fn line(x: F64, y: F64) -> Segment { :line_to(point(x, y)) }

pub fn arc(x: F64, y: F64, quarters: F64) -> Segment { :arc_to(point(x, y), quarters * pi / 2.0) }

pub fn segment_to(end: Point, sweep: F64) -> Segment {
  if sweep == 0.0 { :line_to(end) } else { :arc_to(end, sweep) }
}

pub fn moved(path: Path, move: fn(Point) -> Point) -> Path {
  Path {
    start: move(path.start),
    segments: path.segments.map(segment => match segment {
      :line_to(end) => Segment.line_to(move(end))
      :arc_to(end, sweep) => Segment.arc_to(move(end), sweep)
      :arc_around(center, sweep) => Segment.arc_around(move(center), sweep)
    }),
  }
}

// Turns a path counterclockwise around the origin.
pub fn turned(path: Path, angle: F64) -> Path { moved(path, at => at.rotate(polar(1, angle))) }

pub fn between(edit rng: Rng, low: F64, high: F64) -> F64 { low + (high - low) * rng.float() }

pub fn any_distance(edit rng: Rng) -> F64 {
  if rng.chance(0.5) { F64(rng.between(1, 4)) / 2.0 } else { between(edit rng, 0.05, 3) }
}

pub fn any_tolerance(edit rng: Rng) -> F64 {
  [0.1.powi(rng.between(1, 9)), rng.float(), 8.0 * rng.float()][rng.below(3)]
}

// Lines and arcs anywhere, which cross each other freely.
pub fn scribble(edit rng: Rng) -> Path {
  var segments = List<Segment>()
  for _ in 0..rng.between(1, 10) {
    end = point(between(edit rng, -10, 10), between(edit rng, -10, 10))
    sweep = between(edit rng, 0.1, 4.5) * if rng.chance(0.5) { 1.0 } else { -1.0 }
    segments.push(if rng.chance(0.5) { :line_to(end) } else { :arc_to(end, sweep) })
  }

  Path { start: point(0, 0), segments }
}

// Lines and arcs that meet smoothly, or with kinks of up to `kink` radians.
pub fn road(edit rng: Rng, kink: F64) -> Path {
  var segments = List<Segment>(), pen = point(0, 0), angle = between(edit rng, 0, tau)
  for _ in 0..rng.between(1, 10) {
    sweep = if rng.chance(0.4) { 0.0 } else { F64(rng.between(-8, 8)) / 2.0 }
    toward = angle + sweep / 2.0
    pen += point(toward.cos(), toward.sin()) * between(edit rng, 0.2, 5)
    segments.push(segment_to(pen, sweep))
    angle += sweep + between(edit rng, -kink, kink)
  }

  Path { start: point(0, 0), segments }
}

// Lines and arcs that each leave straight back along the one before, and bend away from it.
pub fn thorns(edit rng: Rng) -> Path {
  var segments = List<Segment>(), pen = point(0, 0), angle = between(edit rng, 0, tau)
  var curvature = 0.0
  for _ in 0..rng.between(2, 6) {
    bend = between(edit rng, 0.1, 2) * if rng.chance(0.5) { 1.0 } else { -1.0 }
    curvature = if curvature.abs() > 0.1 and rng.chance(0.3) { 0.0 } else { bend - curvature }
    length = min(between(edit rng, 1, 6), 5.0 / curvature.abs())
    sweep = curvature * length
    chord = if sweep == 0.0 { length } else { 2.0 * (sweep / 2.0).sin() / curvature }
    pen = step(pen, angle + sweep / 2.0, chord)
    segments.push(segment_to(pen, sweep))
    angle += sweep + pi
  }

  from_origin(segments)
}

// The path as it would be read back from a file.
pub fn with_decimals(path: Path, places: Int) -> Path {
  scale = 10.0.powi(places)
  moved(path, at => point((at.x * scale).round(), (at.y * scale).round()) / scale)
}

// A walk on a small grid, full of exact ties: retraced lines, cusps, touching circles and slots
// that are just wide enough. Each point is then moved by up to `jitter`.
pub fn grid_walk(edit rng: Rng, jitter: F64) -> Path {
  var segments = List<Segment>(), x = 0, y = 0
  for _ in 0..rng.between(1, 10) {
    (dx, dy) = [(1, 0), (0, 1), (-1, 0), (0, -1), (1, 1), (1, -1), (-1, 1), (-1, -1)][rng.below(8)]
    stride = rng.between(1, 3)
    x += dx * stride
    y += dy * stride
    end = point(F64(x), F64(y)) + point(rng.float(), rng.float()) * jitter
    choices = if dx == 0 or dy == 0 { [0, 0, 0, 2, -2] } else { [0, 1, -1, 3, -3] }
    quarters = choices[rng.below(5)]
    segments.push(segment_to(end, F64(quarters) * pi / 2.0))
  }

  Path { start: point(0, 0), segments }
}

// Arcs around centers anywhere, of which many are full circles, with some lines between them.
pub fn curls(edit rng: Rng) -> Path {
  var segments = List<Segment>()
  for _ in 0..rng.between(1, 8) {
    at = point(between(edit rng, -6, 6), between(edit rng, -6, 6))
    sweep = [tau, tau - 0.1.powi(rng.between(1, 15)), between(edit rng, 0.1, tau)][rng.below(3)]
    turn = if rng.chance(0.5) { 1.0 } else { -1.0 }
    segments.push(if rng.chance(0.3) { :line_to(at) } else { :arc_around(at, turn * sweep) })
  }

  from_origin(segments)
}

// The same on a small grid, where circles touch, share a center or go around twice.
pub fn grid_curls(edit rng: Rng) -> Path {
  var segments = List<Segment>(), pen = point(0, 0)
  for _ in 0..rng.between(1, 8) {
    at = pen + point(F64(rng.between(-2, 2)), F64(rng.between(-2, 2)))
    if at == pen { continue }

    quarters = rng.between(-6, 6).clamp(-4, 4)
    if quarters == 0 or rng.chance(0.3) {
      segments.push(:line_to(at))
      pen = at
    } else {
      segments.push(:arc_around(at, F64(quarters) * pi / 2.0))
      for _ in 0..quarters.floor_mod(4) { pen = at + point(at.y - pen.y, pen.x - at.x) }
    }
  }

  from_origin(segments)
}

pub fn any_path(edit rng: Rng) -> Path {
  match rng.below(7) {
    0 => scribble(edit rng)
    1 => road(edit rng, 0)
    2 => road(edit rng, 0.01)
    3 => grid_walk(edit rng, 0)
    4 => grid_walk(edit rng, 0.01)
    5 => curls(edit rng)
    else => grid_curls(edit rng)
  }
}

// Hundreds of lines and arcs that stay near one another, and so fill a deep tree.
pub fn ramble(edit rng: Rng) -> Path {
  var segments = List<Segment>(), pen = point(0, 0)
  for _ in 0..rng.between(50, 300) {
    pen = pen * 0.99 + point(rng.normal(), rng.normal()) * 2.0
    segments.push(
      if rng.chance(0.5) { :line_to(pen) } else { :arc_to(pen, between(edit rng, -4, 4)) }
    )
  }

  from_origin(segments)
}

// A line to the right, with a stretch of tiny, slightly crooked lines and arcs in the middle.
pub fn rough_line(edit rng: Rng) -> Path {
  (stride, roughness) = (0.1.powi(rng.between(1, 9)), 0.1.powi(rng.between(1, 12)))
  var segments: List<Segment> = [line(5, 0)], x = 5.0
  for _ in 0..40 {
    x += stride * between(edit rng, 0.5, 1)
    end = point(x, stride * roughness * between(edit rng, -1, 1))
    segments.push(
      if rng.chance(0.7) { :line_to(end) } else { :arc_to(end, roughness * rng.normal()) }
    )
  }

  from_origin(segments + [line(20, 0)])
}

// Lines, arcs and circles that go anywhere within `reach` of a point, and then return to it.
pub fn wobble(edit rng: Rng, at: Point, reach: F64) -> List<Segment> {
  var segments = List<Segment>()
  for _ in 0..6 {
    (near, sweep) = (at + polar(reach * rng.float(), tau * rng.float()), between(edit rng, -6, 6))
    next = [Segment.line_to(near), Segment.arc_to(near, sweep), Segment.arc_around(near, sweep)]
    segments.push(next[rng.below(3)])

    strokes = strokes_of(Path { start: at, segments })
    if strokes.any(stroke => stroke.farthest_from(at) > reach) { _ = segments.pop() }
  }

  segments + [Segment.line_to(at)]
}

pub fn on_a_map(path: Path) -> Path { moved(path, at => at + point(500_000, 6_000_000)) }

// A left turn, into which the path comes back to end. That leaves only the tip of an offset of 1.
pub fn plugged_corner(edit rng: Rng) -> Path {
  (inward, half_angle) = (between(edit rng, 0, tau), between(edit rng, 0.2, 1.2))
  end = 1.0 / half_angle.sin() + 1.0 + 0.1.pow(between(edit rng, 2, 5.8))
  Path {
    start: polar(9, inward + half_angle),
    segments: [
      point(0, 0),
      polar(9, inward - half_angle),
      polar(9, inward),
      polar(end, inward),
    ].map(at => Segment.line_to(at)),
  }
}

fn polar(radius: F64, angle: F64) -> Point { point(angle.cos(), angle.sin()) * radius }
