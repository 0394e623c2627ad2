// Offsets that are tiny beside their coordinates, as they are on a map.

import math { pi, tau }
import parallels { Path, Piece, Segment, offset, offset_region, point }
import random
import ./drawing { without_outline }
import ./paths { arc, between }
import ./strokes { step }

const center = point(500_000, 4_000_000)

// Returns the length that NOTES.md lets rounding add or take.
fn blur(distance: F64) -> F64 { 1e-6 * (distance * center.y).sqrt() }

// Lines around the center, from one angle to another.
fn chords(count: Int, radius: F64, from: F64, sweep: F64) -> Path {
  Path {
    start: step(center, from, radius),
    segments: List.filled_by(count, at => {
      Segment.line_to(
        step(center, from + (sweep * F64(at + 1) / F64(count)).floor_mod(tau), radius)
      )
    }),
  }
}

test "a circle of 10,000 lines on a map keeps the small run at its center" {
  set_time_limit(120s)
  (circle, tolerance) = (chords(10_000, 100, 0, tau), each(none, 0.001, 0.1))
  allowance = tolerance else 0.0005
  expect offset_region([circle], :shrink, 99.9, tolerance).runs is [shrunk]
    and shrunk.length().is_near(0.628, allowance)
  expect offset(circle, :left, 99.9, tolerance).runs is [run]
    and run.is_closed
    and run.length().is_near(0.628, allowance)
}

test "a circle of 40,000 lines on a map keeps the small run at its center" {
  set_time_limit(120s)
  expect offset_region([chords(40_000, 1000, 0, tau)], :shrink, 999).runs is [run]
    and run.length().is_near(6.283, 0.001)
}

// Lines that all touch one circle are offset to lines that all touch a smaller one.
test "a bend of any fineness keeps its offset, if that's longer than rounding" {
  set_time_limit(120s)
  var rng = random.new(1)
  for _ in 0..60 {
    (count, distance) = (rng.between(3, 3000), 10.0.pow(between(edit rng, -1.5, 1)))
    sweep = if rng.chance(0.5) { tau } else { between(edit rng, 0.5, 3) }
    (half, length) =
      (sweep / F64(count) / 2.0, blur(distance) * 10.0.pow(between(edit rng, 0.5, 2)))
    room = length / (2.0 * F64(count) * half.tan())
    bend = chords(count, (distance + room) / half.cos(), tau * rng.float(), sweep)

    // An open bend's end lines reach past where their neighbors would have cut them.
    ends = if sweep == tau { 0.0 } else { 2.0 * distance * half.tan() }
    expect offset(bend, :left, distance).runs is [run]
      and run.length().is_near(length + ends, blur(distance))
    if sweep == tau {
      expect offset_region([bend], :shrink, distance).runs is [shrunk]
        and shrunk.length().is_near(length, blur(distance))
    }
  }
}

test "a small circle that's drawn as two halves keeps them both" {
  circle = Path {
    start: point(500_003, 4_000_000),
    segments: [arc(499_997, 4_000_000, 2), arc(500_003, 4_000_000, 2)],
  }

  tolerance = each(none, 0.001)
  (shrunk, beside) =
    (offset_region([circle], :shrink, 2.999, tolerance), offset(circle, :left, 2.999, tolerance))
  expect shrunk.collapsed.is_empty() and beside.collapsed.is_empty()
  expect shrunk.runs is [ring] and are_two_halves(ring.pieces.map(without_outline))
  expect beside.runs is [run] and run.is_closed and are_two_halves(run.pieces)
}

fn are_two_halves(pieces: [Piece]) -> Bool {
  pieces.map(piece => piece.origin) == [:segment(0), :segment(1)] and pieces.all(piece => {
    piece.shape is :arc(half) and half.radius.is_near(0.001, 1e-7) and half.sweep.is_near(pi, 1e-4)
  })
}

// Arcs of one radius, whose centers are `reach` from the map's, with lines between them.
fn rounded_polygon(count: Int, radius: F64, reach: F64, from: F64) -> Path {
  turn = tau / F64(count)
  start = step(step(center, from, reach), from - turn / 2.0, radius)
  var segments = List<Segment>()
  for at in 0..count {
    angle = from + turn * F64(at)
    onward = angle + turn / 2.0
    segments.push(:arc_to(step(step(center, angle, reach), onward, radius), turn))
    segments.push(:line_to(step(step(center, angle + turn, reach), onward, radius)))
  }

  Path { start, segments }
}

test "a small closed run is kept whole, however short each of its pieces is" {
  var rng = random.new(2)
  for _ in 0..3000 {
    (count, distance) = (rng.between(2, 6), 10.0.pow(between(edit rng, -1, 2)))
    arcs = blur(distance) * 10.0.pow(between(edit rng, 0.1, 1.5))
    lines = blur(distance)
      * if rng.chance(0.3) { 0.0 } else { 10.0.pow(between(edit rng, -0.5, 1)) }
    reach = lines / (2.0 * F64(count) * (pi / F64(count)).sin())
    outline = rounded_polygon(count, distance + arcs / tau, reach, tau * rng.float())
    tolerance = if rng.chance(0.5) { none } else { some(blur(distance) / 8.0) }
    expect offset_region([outline], :shrink, distance, tolerance).runs is [run]
      and run.length().is_near(arcs + lines, blur(distance) / 8.0)
  }
}
