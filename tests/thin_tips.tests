// Tips whose two ways stay within an eighth of the tolerance of each other, worked out by hand.

import math { pi }
import parallels { Path, Point, Run, Side, offset, point }
import ./drawing { describe, origin_at, polyline }
import ./paths { turned, with_decimals }
import ./strokes { gap }

fn runs(path: Path, side: Side, distance: F64 = 1.0) -> List<Run> {
  offset(path, side, distance, 0.01).runs
}

fn are_as_long(runs: [Run], lengths: [F64], allowance: F64 = 0.01) -> Bool {
  runs.size == lengths.size
    and List
      .filled_by(runs.size, at => runs[at].length() - lengths[at])
      .all(miss => miss.abs() <= allowance)
}

fn goes(run: Run, start: Point, end: Point) -> Bool {
  gap(run.pieces[0].start, start) <= 0.01 and gap(run.pieces[run.pieces.size - 1].end, end) <= 0.01
}

fn each_degree() -> F64 { F64(each(0..90)).to_radians() }

test "a tip's sides are the same whether its ways cross, touch or just miss" {
  path = polyline([(0, 0), (10, 0), (6, each(-0.0001, 0.0, 0.0001)), (6, 10)])
  expect runs(path, :right) is [outer]
    and goes(outer, point(0, -1), point(7, 10))
    and outer.length().is_near(25.142, 0.01)
    and origin_at(outer.pieces, point(11, 0)) == :corner(1)
  expect describe(offset(path, :left, 1, 0.01)) == ["(0 1): s0 line to (5 1), s2 line to (5 10)"]
}

test "they're the same at any angle, with rounded coordinates" {
  path = with_decimals(turned(polyline([(0, 0), (10, 0), (6, 0), (6, 10)]), each_degree()), 6)
  expect are_as_long(runs(path, :right), [25.142]) and are_as_long(runs(path, :left), [14])
}

test "a thin stretch can take several segments" {
  path = polyline([(0, 0), (10, 0), (9.95, -0.001), (9.9, 0.001), (9.8, 0.002), (9, 0.05), (9, 10)])
  expect runs(path, :right) is [outer]
    and goes(outer, point(0, -1), point(10, 10))
    and outer.length().is_near(22.142, 0.01)
    and origin_at(outer.pieces, point(11, 0)) == :corner(1)
  expect describe(offset(path, :left, 1, 0.01)) == ["(0 1): s0 line to (8 1), s5 line to (8 10)"]
}

test "a slit whose edges cross is gone around on one side, and passed by on the other" {
  slit = polyline([(-10, 0), (0.0001, 0), (0, 10), (-0.0001, 0), (10, 0)])
  expect runs(slit, :left) is [outer]
    and goes(outer, point(-10, 1), point(10, 1))
    and outer.length().is_near(39.142, 0.01)
    and origin_at(outer.pieces, point(0, 11)) == :corner(2)
  expect runs(slit, :right) is [inner]
    and goes(inner, point(-10, -1), point(10, -1))
    and inner.length().is_near(20, 0.01)
}

test "a finely drawn taper keeps its sides at 3 decimals" {
  angles = List.filled_by(315, index => F64(index) / 314.0 * pi / 2.0)
  taper = polyline([(-10.0, 0.0)] + angles.map(a => (-10.0 * a.sin(), 10.0 - 10.0 * a.cos())))
  path = with_decimals(turned(taper, each_degree()), 3)
  expect are_as_long(runs(path, :right), [27.281], 0.1)
  expect are_as_long(runs(path, :left), [14.214], 0.1)
}

test "a wider loop is taken as it's drawn" {
  path = polyline([(0, 0), (10, 0), (6, -0.1), (6, 10)])
  expect are_as_long(runs(path, :right), [5.564, 9])
  expect are_as_long(runs(path, :left), [14, 10.594])
}

test "if the ways never part, both sides go around the tip" {
  expect runs(polyline([(0, 0), (10, 0), (6, 0)]), each(Side.all)) is [run]
    and run.length().is_near(17.142, 0.01)
    and origin_at(run.pieces, point(11, 0)) == :corner(1)
}

test "a slot that's barely too narrow stays uncut, unless the distance is a little less" {
  slot = polyline([(-10, 0), (0, 0), (0, -20), (5.9999, -20), (5.9999, 0), (20, 0)])
  expect are_as_long(runs(slot, :left, 3), [33.390])
  expect are_as_long(runs(slot, :left, 2.999), [67.426])
}

test "that distance cuts a rounded slot whole, at any angle" {
  slot = polyline([(-10, 0), (0, 0), (0, -20), (6, -20), (6, 0), (20, 0)])
  rounded = with_decimals(turned(slot, each_degree()), each(3, 4, 6))
  expect are_as_long(runs(rounded, :left, 2.999), [67.426])
}

test "a tolerance of 12 in the last decimal place is enough for a rounded tip" {
  places = each(2, 3, 6)
  exact = polyline([(1.2345678, 0.7654321), (10, 0.7654321), (3, 0.7654321), (3, 10)])
  rounded = with_decimals(turned(exact, each_degree()), places)
  expect Side.all.all(side => offset(rounded, side, 0.5, 12.0 * 0.1.powi(places)).runs.size == 1)
}

test "the limit is an eighth of the tolerance" {
  path = polyline([(0, 0), (10, 0), (6, -0.00125), (6, 10)])
  side = each(Side.all)
  expect offset(path, side, 1, 0.0101).runs.size == 1
    and offset(path, side, 1, 0.0099).runs.size == 2
}

test "the inner side goes once around a mouth that's an outer corner" {
  x = each(-0.0001, 0.0, 0.0001)
  arrow = polyline([(-10, 10), (x, 0), (0, 20), (-x, 0), (10, 10)])
  expect are_as_long(runs(arrow, :right), [2.0 * 200.0.sqrt() + pi / 2.0])
}

test "a way may step backward within a thin stretch" {
  y = each(-0.0001, 0.0001)
  path = polyline([(0, 0), (10, 0), (8, y), (9, y), (6, y), (6, 10)])
  expect are_as_long(runs(path, :left), [14])
  expect runs(path, :right).first() is some(outer) and outer.length().is_near(25.142, 0.01)
}

test "a way out may turn off so sharply that it makes a second thin tip" {
  path = polyline([(0, 0), (10, 0), (6, each(-0.0003, 0.0, 0.0003)), (16, each(0.01, 0.1))])
  expect runs(path, :left) is [inner] and inner.length().is_near(16, 0.02)
  expect runs(path, :right) is [outer] and outer.length().is_near(16, 0.02)
}

test "a thin stretch may be a full circle, and so end at its own tip" {
  center = point(0, 3)
  ring = Path {
    start: point(-5, -5),
    segments: [
      :line_to(point(0, 0)),
      :arc_around(center, 2.0 * pi),
      :arc_around(center, -2.0 * pi),
      :line_to(point(5, -5)),
    ],
  }

  expect are_as_long(runs(ring, :right), [2.0 * (50.0.sqrt() - 1.0)])
}

test "a circle that leads into a tip counts by the end that does so" {
  // The way out leaves to the left of the stick, and so to the right of the circle's start.
  lollipop = Path {
    start: point(0, 0),
    segments: [
      :arc_around(point(0, 3), 2.0 * pi),
      :line_to(point(0, -10)),
      :line_to(point(0, 0)),
      :line_to(point(10, -3)),
    ],
  }

  side = each(Side.all)
  expect runs(lollipop, side).any(run => origin_at(run.pieces, point(0, -11)) == :corner(2))
    == (side == :right)
}

test "a step backward has no inner side, so each side keeps the step's offset" {
  path = polyline([(0, 0), (10, 0), (6, 0), (15, 0)])
  expect runs(path, each(Side.all)).any(run => run.pieces.any(piece => piece.origin == :segment(1)))
}

test "if the path starts before the ways part, both sides go around the tip" {
  path = polyline([(6, 0), (10, 0), (0, 0), (0, 10)])
  expect runs(path, each(Side.all)).any(run => origin_at(run.pieces, point(11, 0)) == :corner(1))
}

test "two segments that bend apart, but by too little to part, still have a false loop passed over" {
  // The arc dips below the line for a ninth of its length.
  path = Path {
    start: point(0, 0),
    segments: [:line_to(point(10, 0)), :arc_to(point(0, 0.0008), -0.00018)],
  }

  expect are_as_long(runs(path, :right), [20.0 + pi]) and runs(path, :left).is_empty()
}

test "an offset that fits between the two ways is kept" {
  path = polyline([(0, 0), (10, 0), (6, 0.001), (6, 10)])
  expect are_as_long(runs(path, :left, 0.00025), [20]) and are_as_long(runs(path, :left, 0), [24])
}

test "a spike is gone around whole, though its ways cross by more than the distance" {
  spike = polyline([(-10, 0), (0.0005, 0), (0, 10), (-0.0005, 0), (10, 0)])
  distance = each(0.0007, 0.0009, 0.0013)
  expect runs(spike, :left, distance) is [outer]
    and not outer.is_closed
    and goes(outer, point(-10, distance), point(10, distance))
    and outer.length().is_near(40, 0.01)
    and outer.pieces.map(piece => piece.origin)
      == [:segment(0), :segment(1), :corner(2), :segment(2), :segment(3)]
}
