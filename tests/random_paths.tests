// Offsets of generated paths, judged by the model.

import math { tau }
import parallels { Offset, Origin, Path, Point, Segment, Side, offset, point }
import random
import ./drawing { describe }
import ./model { broken_rule, narrowest_break }
import ./needles { needle, spike }
import ./paths {
  any_path, arc, between, curls, from_origin, grid_curls, grid_walk, line, moved, on_a_map,
  plugged_corner, ramble, road, rough_line, scribble, thorns, with_decimals, wobble,
}
import ./strokes { step }

const cases = 1000

// A break that's narrower than `least_break` is taken for a joint that was missed.
fn fault(path: Path, distance: F64, least_break: F64 = 1e-5, tolerance: F64? = none) -> Text? {
  (left, right) =
    (offset(path, :left, distance, tolerance), offset(path, :right, distance, tolerance))
  for (side, result, opposite) in [(Side.left, left, right), (Side.right, right, left)] {
    case = "{side} by {distance} within {result.tolerance} of {path}"
    if broken_rule(path, side, distance, tolerance, result, opposite) is some(rule) {
      return "{rule}: {case}"
    }

    if narrowest_break(result) < least_break { return "a run stops where one starts: {case}" }
  }

  none
}

test "every rule holds on scribbles" {
  var rng = random.new(1)
  for _ in 0..cases {
    expect fault(scribble(edit rng), between(edit rng, 0.05, 4)) == none
  }
}

test "every rule holds on roads, smooth or slightly kinked" {
  var rng = random.new(2)
  for _ in 0..cases {
    path = road(edit rng, 0.1.powi(rng.between(1, 17)))
    expect fault(path, between(edit rng, 0.05, 4)) == none
  }
}

test "every rule holds on grid walks" {
  var rng = random.new(3)
  for _ in 0..cases {
    expect fault(grid_walk(edit rng, 0), F64(rng.between(1, 4)) / 2.0) == none
  }
}

test "every rule holds on arcs around centers, and full circles" {
  var rng = random.new(10)
  for _ in 0..cases {
    distance = between(edit rng, 0.05, 4)
    expect fault(curls(edit rng), distance, least_break: distance / 1e7) == none
  }
}

test "every rule holds on circles on a grid" {
  var rng = random.new(11)
  for _ in 0..cases {
    expect fault(grid_curls(edit rng), F64(rng.between(1, 4)) / 2.0) == none
  }
}

// These can have real breaks of any width, so only those well inside the tolerance count.
test "every rule holds on grid walks that only just miss their ties" {
  var rng = random.new(4)
  for _ in 0..cases {
    path = grid_walk(edit rng, 0.1.powi(rng.between(3, 15)))
    distance = F64(rng.between(1, 4)) / 2.0
    expect fault(path, distance, least_break: distance / 1e7) == none
  }
}

test "every rule holds at any tolerance that's accepted" {
  var rng = random.new(5)
  for _ in 0..2 * cases {
    (path, distance) = (any_path(edit rng), between(edit rng, 0.05, 3))
    finest = offset(path, :left, 0).tolerance + distance * 5e-13
    tolerance = [
      finest,
      finest * 30.0,
      0.1.powi(rng.between(1, 9)),
      rng.float(),
      8.0 * rng.float(),
    ][rng.below(5)]
    expect fault(path, distance, least_break: 0, tolerance: tolerance) == none
  }
}

fn are_alike(a: Offset, b: Offset, scale: F64, allowance: F64) -> Bool {
  a.runs.map(run => run.is_closed) == b.runs.map(run => run.is_closed)
    and a.runs.sum(run => run.length()).is_near(b.runs.sum(run => run.length() / scale), allowance)
}

// Scaling by a power of two rounds nothing, so any difference would come from a limit in the
// package that doesn't go by the path's size.
test "units that differ by a power of two give exactly the same offset" {
  var rng = random.new(14)
  for _ in 0..cases {
    (path, scale) = (any_path(edit rng), 2.0.powi(rng.between(-300, 300)))
    plain = offset(path, :left, 1)
    scaled = offset(moved(path, at => at * scale), :left, scale)
    expect outline(scaled, scale) == outline(plain, 1)
    expect scaled.collapsed == plain.collapsed and scaled.tolerance == plain.tolerance * scale
  }
}

fn outline(result: Offset, unit: F64) -> List<List<(Origin, Point, Point, F64)>> {
  result.runs.map(run => run.pieces.map(piece => {
    (piece.origin, piece.start / unit, piece.end / unit, piece.length() / unit)
  }))
}

// Other seeds may, very rarely, fail this for the reason that the next test shows.
test "the units don't matter" {
  var rng = random.new(6)
  for _ in 0..cases {
    (path, scale) = (scribble(edit rng), 10.0.powi(rng.between(-90, 90)))
    scaled = offset(moved(path, at => at * scale), :left, scale)
    expect are_alike(offset(path, :left, 1), scaled, scale, 1e-9)
  }
}

// The line goes back along the arc to within a millionth of a radian, and makes a loop that only
// counts at about the finest tolerance. The middle run then ends where it enters their margins at
// that angle. A power of ten rounds differently, by 1e-15 sideways, which is 1e-9 along the run.
test "other units can slide a run's end along a shallow crossing, but not off the offset" {
  path = from_origin([
    :arc_to(point(1.041646115409069, -3.9065174416088784), -1.3696776481135944),
    line(4.844179432328762, 4.511958615235308),
    line(1.4790526750475426, -1.7077473512011725),
    line(6.55898792452771, -6.01954760261199),
  ])

  plain = outline(offset(path, :left, 1, 7e-12), 1)
  scaled = outline(offset(moved(path, at => at * 1e-41), :left, 1e-41, 7e-53), 1e-41)
  expect plain.size == 3 and scaled.size == 3
  slide = scaled[1][0].1 - plain[1][0].1
  spoke = plain[1][0].1 - point(1.041646115409069, -3.9065174416088784)
  expect slide.length() < 1e-8 and slide.dot(spoke).abs() < 2e-14
  expect fault(path, 1) == none and fault(path, 1, tolerance: 7e-12) == none
}

test "a path in map coordinates, far from the origin, gives the same runs" {
  var rng = random.new(7)
  for _ in 0..cases {
    path = if rng.chance(0.5) { road(edit rng, 0) } else { grid_walk(edit rng, 0) }
    far = offset(on_a_map(path), :left, 1)
    expect are_alike(offset(path, :left, 1), far, 1, 0.05)
  }
}

test "rounding a path's coordinates changes none of its sharp tips" {
  var rng = random.new(19)
  for _ in 0..cases {
    (path, distance) = (thorns(edit rng), between(edit rng, 0.05, 2))
    (rounded, side) = (with_decimals(path, rng.between(6, 14)), Side.all[rng.below(2)])
    expect are_alike(offset(path, side, distance), offset(rounded, side, distance), 1, 0.01)
  }
}

test "every rule holds at sharp tips, whether their loops are thinner than the tolerance or not" {
  var rng = random.new(20)
  for _ in 0..cases {
    (path, distance) = (thorns(edit rng), between(edit rng, 0.05, 2))
    rounded = with_decimals(path, rng.between(1, 8))
    expect fault(rounded, distance, least_break: 0, tolerance: 0.1.powi(rng.between(0, 9))) == none
  }
}

// The careful drawing is offset so finely that its tip is taken as it's drawn.
test "a thin tip has the offset of the same tip, drawn with its two ways not quite touching" {
  var rng = random.new(22)
  is_on_a_map = each(false, true)
  for _ in 0..cases / 2 {
    (tolerance, distance) = (0.1.pow(between(edit rng, 2, 4)), between(edit rng, 0.05, 2))
    paths = needle(edit rng, tolerance / 8.0)
    drawn = if is_on_a_map { on_a_map(paths.drawn) } else { paths.drawn }
    for side in Side.all {
      meant = offset(paths.meant, side, distance, 1e-9)
      expect are_alike(meant, offset(drawn, side, distance, tolerance), 1, 10.0 * tolerance)
    }
  }
}

test "every rule holds at thin tips, whether their ways cross by less than the limit or by more" {
  set_time_limit(120s)
  var rng = random.new(23)
  for _ in 0..cases / 4 {
    (tolerance, distance) = (0.1.pow(between(edit rng, 2, 7)), between(edit rng, 0.05, 2))
    width = tolerance / if rng.chance(0.5) { 8.0 } else { 2.0 }
    expect fault(needle(edit rng, width).drawn, distance, least_break: 0, tolerance: tolerance)
      == none
  }
}

test "a spike's outer side has no break, down to a sixteenth of the tolerance" {
  var rng = random.new(24)
  for _ in 0..cases {
    tolerance = 0.1.pow(between(edit rng, 2, 5))
    (drawn, distance) = (spike(edit rng, tolerance / 8.0), tolerance / between(edit rng, 4, 16))
    for side in Side.all {
      runs = offset(drawn.path, side, distance, tolerance).runs
      length = drawn.base + if side == drawn.outer_side { 2.0 * drawn.height } else { 0.0 }
      expect runs.sum(run => run.length()).is_near(length, 2.0 * tolerance)
      expect side != drawn.outer_side or runs.size == 1
    }
  }
}

test "an arc that goes back along itself has no false loop, and loses nothing" {
  var rng = random.new(21)
  center = point(0, 0)
  for _ in 0..cases {
    (angle, out) = (between(edit rng, 0, tau), between(edit rng, 1, 4))
    back = out * between(edit rng, 0.5, 1)
    path = Path {
      start: step(center, angle, 3),
      segments: [
        :arc_to(step(center, angle + out, 3), out),
        :arc_to(step(center, angle + out - back, 3), -back),
      ],
    }

    expect offset(path, :left, 1).runs is [run]
      and run.length().is_near(2.0 * out + tau / 2.0 + 4.0 * back, 1e-6)
  }
}

test "points that nearly repeat change nothing" {
  var rng = random.new(8)
  for _ in 0..cases {
    path = scribble(edit rng)
    var stuttered = List<Segment>()
    for segment in path.segments {
      stuttered.push(segment)
      (:line_to(end) | :arc_to(end, _)) = segment else continue
      for _ in 0..rng.below(4) {
        stuttered.push(
          :line_to(end + point(rng.normal(), rng.normal()) * 0.1.powi(rng.between(9, 17)))
        )
      }
    }

    expect fault(from_origin(stuttered), 1, least_break: 1e-7) == none
    result = offset(from_origin(stuttered), :left, 1)
    expect are_alike(offset(path, :left, 1), result, 1, 1e-5)
  }
}

test "whatever stays within an eighth of the tolerance of a point just repeats that point" {
  var rng = random.new(17)
  for _ in 0..cases / 2 {
    (path, tolerance) = (scribble(edit rng), 0.1.powi(rng.between(1, 7)))
    var wobbly = List<Segment>(), still = List<Segment>()
    for segment in path.segments {
      (:line_to(end) | :arc_to(end, _)) = segment else panic("a scribble has no other segments")
      extra = wobble(edit rng, end, 0.99 * tolerance / 8.0)
      wobbly += [segment] + extra
      still += [segment] + extra.map(_ => Segment.line_to(end))
    }

    side = Side.all[rng.below(2)]
    expect describe(offset(from_origin(wobbly), side, 1, tolerance))
      == describe(offset(from_origin(still), side, 1, tolerance))
  }
}

// A path that only moves to the right has one edge above it, however rough it is.
test "a rough line gives one run at every scale of roughness" {
  var rng = random.new(9)
  for _ in 0..cases / 4 {
    path = rough_line(edit rng)
    expect offset(path, :left, 1).runs.size == 1
    expect fault(path, 1) == none
  }
}

// Each length that the package passes over is some power of two times the tolerance, if that's the
// finest. A bridge that's just about so long mustn't be too short to keep, but too long to skip.
test "a kink never splits a run, whatever the length of its bridge" {
  var rng = random.new(18)
  start = each(point(0, 0), point(500_000, 6e6))
  for _ in 0..20 * cases {
    heading = between(edit rng, 0, tau)
    corner = step(start, heading, 10)
    lane = Path { start, segments: [:line_to(corner), :line_to(step(corner, heading, 10))] }
    finest = offset(lane, :left, 0).tolerance + 5e-13
    kink = finest * 2.0.powi(rng.between(-8, 1)) * between(edit rng, 0.99, 1.01)
    kinked = Path {
      start,
      segments: [:line_to(corner), :line_to(step(corner, heading + kink, 10))],
    }

    expect Side.all.all(side => offset(kinked, side, 1, finest).runs.size == 1)
  }
}

test "every rule holds in map coordinates" {
  var rng = random.new(12)
  for _ in 0..cases {
    distance = if rng.chance(0.5) {
      F64(rng.between(1, 4)) / 2.0
    } else {
      between(edit rng, 0.05, 4)
    }

    expect fault(on_a_map(any_path(edit rng)), distance, least_break: 2e-7) == none
  }
}

test "a run that's only just there is kept" {
  var rng = random.new(15)
  for _ in 0..cases {
    path = plugged_corner(edit rng)
    expect fault(path, 1, least_break: 0) == none
    expect fault(on_a_map(path), 1, least_break: 0) == none
  }
}

test "every rule holds at distances far smaller than the path, or larger" {
  var rng = random.new(16)
  for _ in 0..cases / 2 {
    distance = 10.0.pow(between(edit rng, -11, 1.5))
    expect fault(any_path(edit rng), distance, least_break: distance / 1e7) == none
  }
}

test "every rule holds on long paths" {
  var rng = random.new(13)
  for _ in 0..cases / 100 {
    expect fault(ramble(edit rng), between(edit rng, 0.05, 1.5)) == none
  }
}

// Each of these was found by a longer run of the tests above.
test "whiskers don't break a run, or stand alone" {
  expect fault(from_origin([line(0, 2), arc(1, 1, 1), line(0, 2), line(0, 5)]), 2) == none
  expect fault(from_origin([arc(0, -3, -2), line(1, -2), arc(0, -1, -3)]), 1) == none

  speck = from_origin([line(-2, 0), arc(1, 3, 3), line(1, 1), arc(-1, -1, -3), line(-2, 0)])
  expect fault(speck, 2) == none
}

test "pieces that share a line or a circle aren't cut for each other" {
  expect fault(from_origin([arc(2, 0, 2), arc(1, 1, 3), arc(2, 2, 3)]), 1) == none
  expect fault(from_origin([arc(2, 2, -3), arc(0, 4, -3), line(0, 2)]), 1) == none

  retraced = [arc(3, -3, 1), arc(2, -2, 1), line(-1, -2), line(1, -2), line(-2, -2), line(-2, -3)]
  expect fault(from_origin(retraced), 1) == none
}

test "a tiny bridge and a tiny arc aren't joined backward, and so cut away" {
  path = on_a_map(from_origin([
    arc(1.0057346208, 0.006041624, -2),
    arc(3.00567883864, 2.00630709, -1),
    arc(5.00852192426, 0.006413629, 3),
    arc(3.0055349093, 2.006912056, -3),
    line(6.0089070401, 2.004402253),
  ]))

  runs = offset(path, :right, 2).runs
  expect runs.any(run => run.pieces.map(piece => piece.origin) == [:corner(3), :segment(3)])
  expect fault(path, 2) == none
}

test "slivers in a row are kept as a curve, and not all absorbed" {
  // Each piece is 0.008 long, where up to 0.0125 can be absorbed.
  segments = List.filled_by(200, index => {
    angle = F64(index + 1) / 64.0
    line(10.0 * angle.sin(), 10.0 - 10.0 * angle.cos())
  })

  [run] = offset(from_origin(segments), :left, 9.5, 0.1).runs else panic("one run")
  expect run.length().is_near(0.5 * 200.0 / 64.0, 0.2)
  expect fault(from_origin(segments), 9.5, tolerance: 0.1) == none
}

test "whatever the numbers, a path is refused or its offset is finite" (
  path: Path,
  side: Side,
  distance: F64,
  tolerance: F64?,
) {
  result = offset(path, side, distance, tolerance) catch _ { return }
  expect result.runs.all(run => run.length().is_finite())
  expect result.runs.all(run => run.pieces.all(piece => piece.point_at(0.5).is_finite()))
}
