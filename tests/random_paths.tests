// Offsets of generated paths, judged by the model.

import math { pi, tau }
import parallels { Path, Segment, Side, offset, point }
import random { Rng }
import ./model { broken_rule, narrowest_break }

const cases = 1000

fn between(edit rng: Rng, low: F64, high: F64) -> F64 { low + (high - low) * rng.float() }

// Lines and arcs anywhere, which cross each other freely.
fn scribble(edit rng: Rng) -> Path {
  var segments = List<Segment>()
  for _ in 0..rng.between(1, 10) {
    end = point(between(edit rng, -10, 10), between(edit rng, -10, 10))
    sweep = between(edit rng, 0.1, 4.5) * if rng.chance(0.5) { 1.0 } else { -1.0 }
    segments.push(if rng.chance(0.5) { :line_to(end) } else { :arc_to(end, sweep) })
  }

  Path { start: point(0, 0), segments }
}

// Lines and arcs that meet smoothly, or with kinks of up to `kink` radians.
fn road(edit rng: Rng, kink: F64) -> Path {
  var segments = List<Segment>(), pen = point(0, 0), angle = between(edit rng, 0, tau)
  for _ in 0..rng.between(1, 10) {
    sweep = if rng.chance(0.4) { 0.0 } else { F64(rng.between(-8, 8)) / 2.0 }
    toward = angle + sweep / 2.0
    pen += point(toward.cos(), toward.sin()) * between(edit rng, 0.2, 5)
    segments.push(if sweep == 0.0 { :line_to(pen) } else { :arc_to(pen, sweep) })
    angle += sweep + between(edit rng, -kink, kink)
  }

  Path { start: point(0, 0), segments }
}

// A walk on a small grid, full of exact ties: retraced lines, cusps, touching circles and slots
// that are just wide enough. Each point is then moved by up to `jitter`.
fn grid_walk(edit rng: Rng, jitter: F64) -> Path {
  var segments = List<Segment>(), x = 0, y = 0
  for _ in 0..rng.between(1, 10) {
    (dx, dy) = [(1, 0), (0, 1), (-1, 0), (0, -1), (1, 1), (1, -1), (-1, 1), (-1, -1)][rng.below(8)]
    stride = rng.between(1, 3)
    x += dx * stride
    y += dy * stride
    end = point(F64(x), F64(y)) + point(rng.float(), rng.float()) * jitter
    choices = if dx == 0 or dy == 0 { [0, 0, 0, 2, -2] } else { [0, 1, -1, 3, -3] }
    quarters = choices[rng.below(5)]
    segments.push(
      if quarters == 0 { :line_to(end) } else { :arc_to(end, F64(quarters) * pi / 2.0) }
    )
  }

  Path { start: point(0, 0), segments }
}

// A break that's narrower than `least_break` is taken for a joint that was missed.
fn fault(path: Path, distance: F64, least_break: F64 = 1e-5) -> Text? {
  for side in Side.all {
    result = offset(path, side, distance)
    case = "{side} by {distance} of {path}"
    if broken_rule(path, side, distance, result) is some(rule) { return "{rule}: {case}" }
    if narrowest_break(result) < least_break { return "a run stops where one starts: {case}" }
  }

  none
}

test "scribbles" {
  var rng = random.new(1)
  for _ in 0..cases {
    expect fault(scribble(edit rng), between(edit rng, 0.05, 4)) == none
  }
}

test "roads, smooth or slightly kinked" {
  var rng = random.new(2)
  for _ in 0..cases {
    path = road(edit rng, 0.1.powi(rng.between(1, 17)))
    expect fault(path, between(edit rng, 0.05, 4)) == none
  }
}

test "grid walks" {
  var rng = random.new(3)
  for _ in 0..cases {
    expect fault(grid_walk(edit rng, 0), F64(rng.between(1, 4)) / 2.0) == none
  }
}

// These can have real breaks of any width, so only those well inside the tolerance count.
test "grid walks that only just miss their ties" {
  var rng = random.new(4)
  for _ in 0..cases {
    path = grid_walk(edit rng, 0.1.powi(rng.between(3, 15)))
    distance = F64(rng.between(1, 4)) / 2.0
    expect fault(path, distance, least_break: distance / 1e7) == none
  }
}

fn from_origin(segments: [Segment]) -> Path { Path { start: point(0, 0), segments } }

fn line(x: F64, y: F64) -> Segment { :line_to(point(x, y)) }

fn arc(x: F64, y: F64, quarters: F64) -> Segment { :arc_to(point(x, y), quarters * pi / 2.0) }

// Each of these was found by a longer run of the tests above.
test "whiskers don't break a run, or stand alone" {
  expect fault(from_origin([line(0, 2), arc(1, 1, 1), line(0, 2), line(0, 5)]), 2) == none
  expect fault(from_origin([arc(0, -3, -2), line(1, -2), arc(0, -1, -3)]), 1) == none

  speck = from_origin([line(-2, 0), arc(1, 3, 3), line(1, 1), arc(-1, -1, -3), line(-2, 0)])
  expect fault(speck, 2) == none
}

test "pieces that share a line or a circle aren't cut for each other" {
  expect fault(from_origin([arc(2, 0, 2), arc(1, 1, 3), arc(2, 2, 3)]), 1) == none
  expect fault(from_origin([arc(2, 2, -3), arc(0, 4, -3), line(0, 2)]), 1) == none

  retraced = [arc(3, -3, 1), arc(2, -2, 1), line(-1, -2), line(1, -2), line(-2, -2), line(-2, -3)]
  expect fault(from_origin(retraced), 1) == none
}
