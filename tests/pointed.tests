// Pointed corners that were worked out by hand.

import math { pi, tau }
import parallels {
  Corners, Offset, Origin, Path, Point, RegionOffset, Side, offset, offset_region, point,
}
import ./drawing { circle, describe, describe_region, plate, polyline, rectangle, signed_lengths }
import ./paths { arc, from_origin, line, turned }
import ./strokes { gap }

fn pointed(path: Path, side: Side, distance: F64, tolerance: F64? = none) -> Offset {
  offset(path, side, distance, tolerance, :pointed)
}

fn stays_round(path: Path, side: Side, distance: F64, tolerance: F64? = none) -> Bool {
  pointed(path, side, distance, tolerance) == offset(path, side, distance, tolerance)
}

fn lengths(result: Offset) -> List<F64> { result.runs.map(run => run.length().round_to(3)) }

fn elbow() -> Path { polyline([(0, 0), (10, 0), (10, 10)]) }

test "an outer corner comes to a point, if that's asked for" {
  expect describe(pointed(elbow(), :right, 2))
    == ["(0 -2): s0 line to (10 -2), c1 line to (12 -2), c1 line to (12 0), s1 line to (12 10)"]
  expect lengths(pointed(elbow(), :right, 2)) == [24.0]

  round = offset(elbow(), :right, 2, corners: :round)
  expect round == offset(elbow(), :right, 2)
  expect round.runs[0].pieces.size == 3 and lengths(round) == [23.142]
}

test "an inner corner is cut, whether corners are round or pointed" {
  inner = offset(elbow(), :left, 2, corners: each(Corners.all))
  expect describe(inner) == ["(0 2): s0 line to (8 2), s1 line to (8 10)"]
  expect lengths(inner) == [16.0]
}

test "a point's lines are straight beside a curved segment" {
  result = pointed(from_origin([line(10, 0), :arc_around(point(0, 0), pi / 2.0)]), :right, 1)
  expect describe(result) == [
    "(0 -1): s0 line to (10 -1), c1 line to (11 -1), c1 line to (11 0), "
      + "s1 arc 90 around (0 0) to (0 11)",
  ]
  expect lengths(result) == [29.279]
}

test "a sharp tip takes a point, and a sharper one stays round" {
  sharp = pointed(polyline([(0, 0), (10, 0), (0, 6)]), :right, 1)
  expect lengths(sharp) == [28.883]
  expect gap(sharp.runs[0].pieces[1].end, point(13.610, -1)) < 0.001

  sharper = polyline([(0, 0), (10, 0), (0, 3)])
  expect stays_round(sharper, :right, 1)
  result = pointed(sharper, :right, 1)
  expect result.runs[0].pieces.size == 3 and lengths(result) == [23.29]
}

test "a point may be exactly four times the distance away, and no more" {
  angle = F64(each(0..24)) * tau / 24.0
  [tie, beyond] = [0.0, 1e-9].map(extra => {
    tip = polyline([(0, 0), (10, 0), (3, 15.0.sqrt() - extra)])
    turned(tip, angle)
  }) else panic("there are two")

  expect pointed(tie, :right, 1).runs[0].pieces.size == 4
  expect stays_round(beyond, :right, 1)
}

test "a tip that goes straight back, or crosses itself thinly, stays round" {
  side = each(Side.all)
  expect stays_round(polyline([(0, 0), (10, 0), (0, 0)]), side, 1)
  expect stays_round(
    polyline([(-10, 0), (0.0005, 0), (0, 10), (-0.0005, 0), (10, 0)]),
    side,
    1,
    0.01,
  )
}

fn step_of(height: F64) -> Path { polyline([(0, 0), (10, 0), (10, height), (20, height)]) }

test "a step takes a point, unless it's so low that its arc is trimmed" {
  high = pointed(step_of(5), :left, 2)
  expect describe(high) == [
    "(0 2): s0 line to (8 2), s1 line to (8 5), c2 line to (8 7), c2 line to (10 7), "
      + "s2 line to (20 7)",
  ]
  expect lengths(high) == [25.0]

  low = pointed(step_of(1), :left, 2)
  expect describe(low)
    == ["(0 2): s0 line to (8.268 2), c2 arc -60 around (10 1) to (10 3), s2 line to (20 3)"]
  expect lengths(low) == [20.362]
}

test "a step that's as high as the distance has a whole arc, give or take a sliver" {
  expect describe(pointed(step_of(2), :left, 2))
    == ["(0 2): s0 line to (8 2), c2 line to (8 4), c2 line to (10 4), s2 line to (20 4)"]
  expect pointed(step_of(1.999), :left, 2, 0.01).runs[0].pieces.size == 4
  expect stays_round(step_of(1.998), :left, 2, 0.01)
}

// The path comes back as a wall that's `room` from where corner 1's point would be, at (11, -1).
fn walled(room: F64) -> Path {
  (across, up) = (room * 2.0.sqrt() + 12.0, 20.0)
  polyline([(0, 0), (10, 0), (10, up), (across + up, up), (across - 10.0, -10)])
}

test "a corner keeps its arc if its point would be too near the path, whatever the tolerance" {
  tolerance = each(1e-6, 0.1)
  expect stays_round(walled(each(0.7, 0.9999)), :right, 1, tolerance)
  roomy = pointed(walled(each(1.0, 1.0001)), :right, 1, tolerance)
  expect gap(roomy.runs[0].pieces[1].end, point(11, -1)) < 1e-9
}

test "a corner keeps its arc if only the middle of a line would be too near the path's end" {
  path = polyline([(0, 0), (10, 0), (0, 6), (0, 20), (30, 20), (30, -9), (12, -9), (12, -1.9)])
  result = pointed(path, :right, 1)
  expect describe(result)[0].contains("s0 line to (10 -1), c1 arc 149 around (10 0)")
}

// Corner 1 would have its point at (11, -1), and corner 5 faces it from (x, y).
fn facing(x: F64, y: F64) -> Path {
  polyline([(0, 0), (10, 0), (10, 10), (30, 10), (30, y), (x, y), (x, -20)])
}

// Returns how many pieces each of those two corners has.
fn facing_pieces(path: Path) -> List<Int> {
  pieces = pointed(path, :right, 1).runs.flat_map(run => run.pieces)
  [1, 5].map(index => pieces.count(piece => piece.origin == :corner(index)))
}

test "two points that would cross both stay round, though each is far enough from the path" {
  expect facing_pieces(facing(11.8, -1.8)) == [1, 1]
  expect facing_pieces(facing(11.999999, -1.8)) == [1, 1]
}

test "two points may touch, at their tips or along their lines" {
  expect facing_pieces(facing(12, each(-2.0, -1.5, -1.0, 0.0))) == [2, 2]
}

test "a corner that stays round anyway is in no point's way" {
  // Corner 5 is too sharp, and its point would be far inside corner 1's.
  path = polyline([(0, 0), (10, 0), (10, 10), (30, 10), (30, -18), (11.8, -1.8), (28, -20)])
  expect facing_pieces(path) == [2, 1]
}

test "a corner that's gone around twice has its point both times" {
  lap = [line(10, 0), line(10, 10), line(0, 10), line(0, 0)]
  runs = pointed(from_origin(lap[..] + lap), :right, 1).runs
  expect runs.all(run => run.pieces.all(piece => piece.shape is :line))
  expect runs.sum(run => run.length()).is_near(94, 1e-9)
}

test "a bend in a thin tip takes its point, though the two ways cross there" {
  cross = each(-0.0005, 0.0, 0.0005)
  hook = polyline([(-9, 0), (0, 0), (0, 10), (5, 10), (-cross, 10.0 + cross), (0, 0), (9, 0)])
  pieces = pointed(hook, :left, 1, 0.01).runs[0].pieces
  expect pieces.any(piece => piece.origin == :corner(2) and gap(piece.end, point(-1, 11)) < 0.01)
}

test "a slight corner takes a point once its arc is beyond the tolerance of it" {
  kink = polyline([(0, 0), (10, 0), (20, 1)])
  expect pointed(kink, :right, 1, 0.0012).runs[0].pieces.size == 4
  expect stays_round(kink, :right, 1, 0.002)
}

test "pointed corners leave smooth joins, dropped arcs and a distance of 0 alone" {
  bend = from_origin([line(9, 0), :arc_to(point(10, 1), pi / 2.0), line(10, 10)])
  expect stays_round(bend, each(Side.all), each(0.25, 3.0))
  expect pointed(bend, :left, 3).collapsed == [1]
  expect stays_round(elbow(), each(Side.all), 0)
}

// Returns the outline and the origin of each piece that starts or ends at a place.
fn meeting_at(result: RegionOffset, at: Point) -> List<(Int, Origin)> {
  result.runs
    .flat_map(run => run.pieces)
    .filter(piece => gap(piece.start, at) <= 0.01 or gap(piece.end, at) <= 0.01)
    .map(piece => (piece.outline, piece.origin))
}

test "a plate's corners come to points, whichever way it's drawn" {
  expect describe_region(offset_region([plate()], :grow, 3, corners: :pointed)) == [
    "(-3 0): 0c0 line to (-3 -3), 0c0 line to (0 -3), 0s0 line to (100 -3), "
      + "0c1 line to (103 -3), 0c1 line to (103 0), 0s1 line to (103 60), "
      + "0c2 line to (103 63), 0c2 line to (100 63), 0s2 line to (0 63), "
      + "0c3 line to (-3 63), 0c3 line to (-3 60), 0s3 line to (-3 0)",
  ]

  turned = polyline([(0, 0), (0, 60), (100, 60), (100, 0)])
  expect describe_region(offset_region([turned], :grow, 3, corners: :pointed)) == [
    "(-3 0): 0c0 line to (-3 -3), 0c0 line to (0 -3), 0s3 line to (100 -3), "
      + "0c3 line to (103 -3), 0c3 line to (103 0), 0s2 line to (103 60), "
      + "0c2 line to (103 63), 0c2 line to (100 63), 0s1 line to (0 63), "
      + "0c1 line to (-3 63), 0c1 line to (-3 60), 0s0 line to (-3 0)",
  ]
  expect signed_lengths([each(plate(), turned)], :grow, 3, corners: :pointed) == [344.0]
}

test "a hole's corners come to points as the region shrinks" {
  part: List<Path> = [plate(), rectangle(40, 20, 60, 40)]
  expect signed_lengths(part, :shrink, 3, corners: :pointed) == [296.0, -104.0]
  expect meeting_at(offset_region(part, :shrink, 3, corners: :pointed), point(37, 17))
    == [(1, :corner(0)), (1, :corner(0))]
  expect signed_lengths(part, :grow, 3, corners: :pointed) == [344.0, -56.0]
}

test "a corner stays round where its point would be too near another outline" {
  part: List<Path> = [rectangle(0, 0, 10, 10), circle(13, 13, 2)]
  expect signed_lengths(part, :grow, 1, corners: :pointed) == [47.571, 18.85]
}

test "two parts' points both stay round if they would cross, and may touch" {
  [crossing, touching] = [11.8, 12.0].map(from => {
    squares: List<Path> = [rectangle(0, 0, 10, 10), rectangle(from, from, from + 10.0, from + 10.0)]
    signed_lengths(
      if each(false, true) { squares.reversed() } else { squares },
      :grow,
      1,
      corners: :pointed,
    )
  }) else panic("there are two")

  expect crossing == [47.571, 47.571] and touching == [48.0, 48.0]
}

test "the two halves of a stretched arc have no corner between them to take a point" {
  ring = [Path { start: point(1, 0), segments: [:arc_around(point(0, 0), tau - 0.1)] }]
  [round, pointed] = [Corners.round, Corners.pointed].map(corners => {
    pieces = offset_region(ring, :grow, 1e5, 1, corners).runs[0].pieces
    pieces.filter(piece => piece.origin == :segment(0))
  }) else panic("there are two")

  expect round.size == 3 and pointed == round
}
