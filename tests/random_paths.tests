// Offsets of generated paths, judged by the model.

import math { pi, tau }
import parallels { Offset, Path, Point, Segment, Side, offset, point }
import random { Rng }
import ./model { broken_rule, is_within_tolerance, narrowest_break }

const cases = 1000

fn between(edit rng: Rng, low: F64, high: F64) -> F64 { low + (high - low) * rng.float() }

// Lines and arcs anywhere, which cross each other freely.
fn scribble(edit rng: Rng) -> Path {
  var segments = List<Segment>()
  for _ in 0..rng.between(1, 10) {
    end = point(between(edit rng, -10, 10), between(edit rng, -10, 10))
    sweep = between(edit rng, 0.1, 4.5) * if rng.chance(0.5) { 1.0 } else { -1.0 }
    segments.push(if rng.chance(0.5) { :line_to(end) } else { :arc_to(end, sweep) })
  }

  Path { start: point(0, 0), segments }
}

// Lines and arcs that meet smoothly, or with kinks of up to `kink` radians.
fn road(edit rng: Rng, kink: F64) -> Path {
  var segments = List<Segment>(), pen = point(0, 0), angle = between(edit rng, 0, tau)
  for _ in 0..rng.between(1, 10) {
    sweep = if rng.chance(0.4) { 0.0 } else { F64(rng.between(-8, 8)) / 2.0 }
    toward = angle + sweep / 2.0
    pen += point(toward.cos(), toward.sin()) * between(edit rng, 0.2, 5)
    segments.push(if sweep == 0.0 { :line_to(pen) } else { :arc_to(pen, sweep) })
    angle += sweep + between(edit rng, -kink, kink)
  }

  Path { start: point(0, 0), segments }
}

// A walk on a small grid, full of exact ties: retraced lines, cusps, touching circles and slots
// that are just wide enough. Each point is then moved by up to `jitter`.
fn grid_walk(edit rng: Rng, jitter: F64) -> Path {
  var segments = List<Segment>(), x = 0, y = 0
  for _ in 0..rng.between(1, 10) {
    (dx, dy) = [(1, 0), (0, 1), (-1, 0), (0, -1), (1, 1), (1, -1), (-1, 1), (-1, -1)][rng.below(8)]
    stride = rng.between(1, 3)
    x += dx * stride
    y += dy * stride
    end = point(F64(x), F64(y)) + point(rng.float(), rng.float()) * jitter
    choices = if dx == 0 or dy == 0 { [0, 0, 0, 2, -2] } else { [0, 1, -1, 3, -3] }
    quarters = choices[rng.below(5)]
    segments.push(
      if quarters == 0 { :line_to(end) } else { :arc_to(end, F64(quarters) * pi / 2.0) }
    )
  }

  Path { start: point(0, 0), segments }
}

// Arcs around centers anywhere, of which many are full circles, with some lines between them.
fn curls(edit rng: Rng) -> Path {
  var segments = List<Segment>()
  for _ in 0..rng.between(1, 8) {
    at = point(between(edit rng, -6, 6), between(edit rng, -6, 6))
    sweep = [tau, tau - 0.1.powi(rng.between(1, 15)), between(edit rng, 0.1, tau)][rng.below(3)]
    turn = if rng.chance(0.5) { 1.0 } else { -1.0 }
    segments.push(if rng.chance(0.3) { :line_to(at) } else { :arc_around(at, turn * sweep) })
  }

  from_origin(segments)
}

// The same on a small grid, where circles touch, share a center or go around twice.
fn grid_curls(edit rng: Rng) -> Path {
  var segments = List<Segment>(), pen = point(0, 0)
  for _ in 0..rng.between(1, 8) {
    at = pen + point(F64(rng.between(-2, 2)), F64(rng.between(-2, 2)))
    if at == pen { continue }

    quarters = rng.between(-6, 6).clamp(-4, 4)
    if quarters == 0 or rng.chance(0.3) {
      segments.push(:line_to(at))
      pen = at
    } else {
      segments.push(:arc_around(at, F64(quarters) * pi / 2.0))
      for _ in 0..quarters.floor_mod(4) { pen = at + point(at.y - pen.y, pen.x - at.x) }
    }
  }

  from_origin(segments)
}

// A break that's narrower than `least_break` is taken for a joint that was missed.
fn fault(path: Path, distance: F64, least_break: F64 = 1e-5) -> Text? {
  for side in Side.all {
    result = offset(path, side, distance)
    case = "{side} by {distance} of {path}"
    if broken_rule(path, side, distance, none, result) is some(rule) { return "{rule}: {case}" }
    if narrowest_break(result) < least_break { return "a run stops where one starts: {case}" }
  }

  none
}

test "scribbles" {
  var rng = random.new(1)
  for _ in 0..cases {
    expect fault(scribble(edit rng), between(edit rng, 0.05, 4)) == none
  }
}

test "roads, smooth or slightly kinked" {
  var rng = random.new(2)
  for _ in 0..cases {
    path = road(edit rng, 0.1.powi(rng.between(1, 17)))
    expect fault(path, between(edit rng, 0.05, 4)) == none
  }
}

test "grid walks" {
  var rng = random.new(3)
  for _ in 0..cases {
    expect fault(grid_walk(edit rng, 0), F64(rng.between(1, 4)) / 2.0) == none
  }
}

test "arcs around centers, and full circles" {
  var rng = random.new(10)
  for _ in 0..cases {
    distance = between(edit rng, 0.05, 4)
    expect fault(curls(edit rng), distance, least_break: distance / 1e7) == none
  }
}

test "circles on a grid" {
  var rng = random.new(11)
  for _ in 0..cases {
    expect fault(grid_curls(edit rng), F64(rng.between(1, 4)) / 2.0) == none
  }
}

// These can have real breaks of any width, so only those well inside the tolerance count.
test "grid walks that only just miss their ties" {
  var rng = random.new(4)
  for _ in 0..cases {
    path = grid_walk(edit rng, 0.1.powi(rng.between(3, 15)))
    distance = F64(rng.between(1, 4)) / 2.0
    expect fault(path, distance, least_break: distance / 1e7) == none
  }
}

test "any tolerance that's accepted is kept" {
  var rng = random.new(5)
  for _ in 0..cases {
    path = if rng.chance(0.5) { road(edit rng, 0.01) } else { grid_walk(edit rng, 0.01) }
    distance = between(edit rng, 0.05, 3)
    finest = offset(path, :left, 0).tolerance * 30.0
    tolerance = if rng.chance(0.5) { finest } else { rng.float() }
    expect is_within_tolerance(path, distance, tolerance, offset(path, :left, distance, tolerance))
  }
}

fn moved(path: Path, move: fn(Point) -> Point) -> Path {
  Path {
    start: move(path.start),
    segments: path.segments.map(segment => match segment {
      :line_to(end) => Segment.line_to(move(end))
      :arc_to(end, sweep) => Segment.arc_to(move(end), sweep)
      :arc_around(center, sweep) => Segment.arc_around(move(center), sweep)
    }),
  }
}

fn are_alike(a: Offset, b: Offset, scale: F64, allowance: F64) -> Bool {
  a.runs.map(run => run.is_closed) == b.runs.map(run => run.is_closed)
    and a.runs.sum(run => run.length()).is_near(b.runs.sum(run => run.length() / scale), allowance)
}

test "the units don't matter" {
  var rng = random.new(6)
  for _ in 0..cases {
    (path, scale) = (scribble(edit rng), 10.0.powi(rng.between(-90, 90)))
    scaled = offset(moved(path, at => at * scale), :left, scale)
    expect are_alike(offset(path, :left, 1), scaled, scale, 1e-9)
  }
}

test "a path in map coordinates, far from the origin, gives the same runs" {
  var rng = random.new(7)
  for _ in 0..cases {
    path = if rng.chance(0.5) { road(edit rng, 0) } else { grid_walk(edit rng, 0) }
    far = offset(moved(path, at => at + point(500_000, 6_000_000)), :left, 1)
    expect are_alike(offset(path, :left, 1), far, 1, 0.05)
  }
}

test "points that nearly repeat change nothing" {
  var rng = random.new(8)
  for _ in 0..cases {
    path = scribble(edit rng)
    var stuttered = List<Segment>()
    for segment in path.segments {
      stuttered.push(segment)
      (:line_to(end) | :arc_to(end, _)) = segment else continue
      for _ in 0..rng.below(4) {
        stuttered.push(
          :line_to(end + point(rng.normal(), rng.normal()) * 0.1.powi(rng.between(9, 17)))
        )
      }
    }

    result = offset(Path { ..path, segments: stuttered }, :left, 1)
    expect are_alike(offset(path, :left, 1), result, 1, 1e-5)
  }
}

// A path that only moves to the right has one edge above it, however rough it is.
test "a rough line gives one run at every scale of roughness" {
  var rng = random.new(9)
  for _ in 0..cases / 4 {
    (stride, roughness) = (0.1.powi(rng.between(1, 9)), 0.1.powi(rng.between(1, 12)))
    var segments: List<Segment> = [line(5, 0)], x = 5.0
    for _ in 0..40 {
      x += stride * between(edit rng, 0.5, 1)
      end = point(x, stride * roughness * between(edit rng, -1, 1))
      segments.push(
        if rng.chance(0.7) { :line_to(end) } else { :arc_to(end, roughness * rng.normal()) }
      )
    }

    segments.push(line(20, 0))
    expect offset(from_origin(segments), :left, 1).runs.size == 1
  }
}

fn from_origin(segments: [Segment]) -> Path { Path { start: point(0, 0), segments } }

fn line(x: F64, y: F64) -> Segment { :line_to(point(x, y)) }

fn arc(x: F64, y: F64, quarters: F64) -> Segment { :arc_to(point(x, y), quarters * pi / 2.0) }

// Each of these was found by a longer run of the tests above.
test "whiskers don't break a run, or stand alone" {
  expect fault(from_origin([line(0, 2), arc(1, 1, 1), line(0, 2), line(0, 5)]), 2) == none
  expect fault(from_origin([arc(0, -3, -2), line(1, -2), arc(0, -1, -3)]), 1) == none

  speck = from_origin([line(-2, 0), arc(1, 3, 3), line(1, 1), arc(-1, -1, -3), line(-2, 0)])
  expect fault(speck, 2) == none
}

test "pieces that share a line or a circle aren't cut for each other" {
  expect fault(from_origin([arc(2, 0, 2), arc(1, 1, 3), arc(2, 2, 3)]), 1) == none
  expect fault(from_origin([arc(2, 2, -3), arc(0, 4, -3), line(0, 2)]), 1) == none

  retraced = [arc(3, -3, 1), arc(2, -2, 1), line(-1, -2), line(1, -2), line(-2, -2), line(-2, -3)]
  expect fault(from_origin(retraced), 1) == none
}

test "whatever the numbers, the answer is a refusal or is finite" (
  path: Path,
  side: Side,
  distance: F64,
) {
  result = offset(path, side, distance) catch _ { return }
  expect result.runs.all(run => run.length().is_finite())
  expect result.runs.all(run => run.pieces.all(piece => piece.point_at(0.5).is_finite()))
}
