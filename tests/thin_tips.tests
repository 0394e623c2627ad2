// Tips whose two ways stay within an eighth of the tolerance of each other, worked out by hand.

import math { pi, tau }
import parallels { ClosedRun, Path, Point, Run, SegmentId, Side, offset, offset_region, point }
import ./drawing {
  describe, origin_at, pieces_of, polyline, rectangle, signed_length, signed_lengths,
}
import ./outlines { drawn_backward }
import ./paths { arc, from_origin, line, turned, with_decimals }
import ./strokes { gap, step }

fn runs(path: Path, side: Side, distance: F64 = 1.0) -> List<Run> {
  offset(path, side, distance, 0.01).runs
}

fn are_as_long(runs: [Run], lengths: [F64], allowance: F64 = 0.01) -> Bool {
  runs.size == lengths.size
    and List
      .filled_by(runs.size, at => runs[at].length() - lengths[at])
      .all(miss => miss.abs() <= allowance)
}

fn goes(run: Run, start: Point, end: Point) -> Bool {
  gap(run.pieces[0].start, start) <= 0.01 and gap(run.pieces[run.pieces.size - 1].end, end) <= 0.01
}

fn each_degree() -> F64 { F64(each(0..90)).to_radians() }

test "a tip's sides are the same whether its ways cross, touch or just miss" {
  path = polyline([(0, 0), (10, 0), (6, each(-0.0001, 0.0, 0.0001)), (6, 10)])
  expect runs(path, :right) is [outer]
    and goes(outer, point(0, -1), point(7, 10))
    and outer.length().is_near(25.142, 0.01)
    and origin_at(outer.pieces, point(11, 0)) == :corner(1)
  expect describe(offset(path, :left, 1, 0.01)) == ["(0 1): s0 line to (5 1), s2 line to (5 10)"]
}

test "a tip's sides are the same at any angle, with rounded coordinates" {
  path = with_decimals(turned(polyline([(0, 0), (10, 0), (6, 0), (6, 10)]), each_degree()), 6)
  expect are_as_long(runs(path, :right), [25.142]) and are_as_long(runs(path, :left), [14])
}

test "a thin stretch can take several segments" {
  path = polyline([(0, 0), (10, 0), (9.95, -0.001), (9.9, 0.001), (9.8, 0.002), (9, 0.05), (9, 10)])
  expect runs(path, :right) is [outer]
    and goes(outer, point(0, -1), point(10, 10))
    and outer.length().is_near(22.142, 0.01)
    and origin_at(outer.pieces, point(11, 0)) == :corner(1)
  expect describe(offset(path, :left, 1, 0.01)) == ["(0 1): s0 line to (8 1), s5 line to (8 10)"]
}

test "a slit whose edges cross is gone around on one side, and passed by on the other" {
  slit = polyline([(-10, 0), (0.0001, 0), (0, 10), (-0.0001, 0), (10, 0)])
  expect runs(slit, :left) is [outer]
    and goes(outer, point(-10, 1), point(10, 1))
    and outer.length().is_near(39.142, 0.01)
    and origin_at(outer.pieces, point(0, 11)) == :corner(2)
  expect runs(slit, :right) is [inner]
    and goes(inner, point(-10, -1), point(10, -1))
    and inner.length().is_near(20, 0.01)
}

test "a finely drawn taper keeps its sides at 3 decimals" {
  angles = List.filled_by(315, index => F64(index) / 314.0 * pi / 2.0)
  taper = polyline([(-10.0, 0.0)] + angles.map(a => (-10.0 * a.sin(), 10.0 - 10.0 * a.cos())))
  path = with_decimals(turned(taper, each_degree()), 3)
  expect are_as_long(runs(path, :right), [27.281], 0.1)
  expect are_as_long(runs(path, :left), [14.214], 0.1)
}

test "a loop that's wider than a thin tip is taken as it's drawn" {
  path = polyline([(0, 0), (10, 0), (6, -0.1), (6, 10)])
  expect are_as_long(runs(path, :right), [5.564, 9])
  expect are_as_long(runs(path, :left), [14, 10.594])
}

test "if the ways never part, both sides go around the tip" {
  expect runs(polyline([(0, 0), (10, 0), (6, 0)]), each(Side.all)) is [run]
    and run.length().is_near(17.142, 0.01)
    and origin_at(run.pieces, point(11, 0)) == :corner(1)
}

test "a slot that's barely too narrow stays uncut, unless the distance is a little less" {
  slot = polyline([(-10, 0), (0, 0), (0, -20), (5.9999, -20), (5.9999, 0), (20, 0)])
  expect are_as_long(runs(slot, :left, 3), [33.390])
  expect are_as_long(runs(slot, :left, 2.999), [67.426])
}

test "a distance that's less by the rounding cuts a rounded slot whole, at any angle" {
  slot = polyline([(-10, 0), (0, 0), (0, -20), (6, -20), (6, 0), (20, 0)])
  rounded = with_decimals(turned(slot, each_degree()), each(3, 4, 6))
  expect are_as_long(runs(rounded, :left, 2.999), [67.426])
}

test "a tolerance of 12 in the last decimal place is enough for a rounded tip" {
  places = each(2, 3, 6)
  exact = polyline([(1.2345678, 0.7654321), (10, 0.7654321), (3, 0.7654321), (3, 10)])
  rounded = with_decimals(turned(exact, each_degree()), places)
  expect Side.all.all(side => offset(rounded, side, 0.5, 12.0 * 0.1.powi(places)).runs.size == 1)
}

test "a tip is thin up to an eighth of the tolerance, and no further" {
  path = polyline([(0, 0), (10, 0), (6, -0.00125), (6, 10)])
  side = each(Side.all)
  expect offset(path, side, 1, 0.0101).runs.size == 1
    and offset(path, side, 1, 0.0099).runs.size == 2
}

test "the inner side goes once around a mouth that's an outer corner" {
  x = each(-0.0001, 0.0, 0.0001)
  arrow = polyline([(-10, 10), (x, 0), (0, 20), (-x, 0), (10, 10)])
  expect are_as_long(runs(arrow, :right), [2.0 * 200.0.sqrt() + pi / 2.0])
}

test "a way may step backward within a thin stretch" {
  y = each(-0.0001, 0.0001)
  path = polyline([(0, 0), (10, 0), (8, y), (9, y), (6, y), (6, 10)])
  expect are_as_long(runs(path, :left), [14])
  expect runs(path, :right).first() is some(outer) and outer.length().is_near(25.142, 0.01)
}

test "a way out may turn off so sharply that it makes a second thin tip" {
  path = polyline([(0, 0), (10, 0), (6, each(-0.0003, 0.0, 0.0003)), (16, each(0.01, 0.1))])
  expect runs(path, :left) is [inner] and inner.length().is_near(16, 0.02)
  expect runs(path, :right) is [outer] and outer.length().is_near(16, 0.02)
}

test "a thin stretch may be a full circle, and so end at its own tip" {
  center = point(0, 3)
  ring = Path {
    start: point(-5, -5),
    segments: [
      :line_to(point(0, 0)),
      :arc_around(center, 2.0 * pi),
      :arc_around(center, -2.0 * pi),
      :line_to(point(5, -5)),
    ],
  }

  expect are_as_long(runs(ring, :right), [2.0 * (50.0.sqrt() - 1.0)])
}

test "a circle that leads into a tip counts by the end that does so" {
  // The way out leaves to the left of the stick, and so to the right of the circle's start.
  lollipop = Path {
    start: point(0, 0),
    segments: [
      :arc_around(point(0, 3), 2.0 * pi),
      :line_to(point(0, -10)),
      :line_to(point(0, 0)),
      :line_to(point(10, -3)),
    ],
  }

  side = each(Side.all)
  expect runs(lollipop, side).any(run => origin_at(run.pieces, point(0, -11)) == :corner(2))
    == (side == :right)
}

test "a step backward has no inner side, so each side keeps the step's offset" {
  path = polyline([(0, 0), (10, 0), (6, 0), (15, 0)])
  expect runs(path, each(Side.all)).any(run => run.pieces.any(piece => piece.origin == :segment(1)))
}

test "if the path starts before the ways part, both sides go around the tip" {
  path = polyline([(6, 0), (10, 0), (0, 0), (0, 10)])
  expect runs(path, each(Side.all)).any(run => origin_at(run.pieces, point(11, 0)) == :corner(1))
}

test "two segments that bend apart, but by too little to part, still have a false loop passed over" {
  // The arc dips below the line for a ninth of its length.
  path = Path {
    start: point(0, 0),
    segments: [:line_to(point(10, 0)), :arc_to(point(0, 0.0008), -0.00018)],
  }

  expect are_as_long(runs(path, :right), [20.0 + pi]) and runs(path, :left).is_empty()
}

test "an offset that fits between the two ways is kept" {
  path = polyline([(0, 0), (10, 0), (6, 0.001), (6, 10)])
  expect are_as_long(runs(path, :left, 0.00025), [20]) and are_as_long(runs(path, :left, 0), [24])
}

test "a spike is gone around whole, though its ways cross by more than the distance" {
  spike = polyline([(-10, 0), (0.0005, 0), (0, 10), (-0.0005, 0), (10, 0)])
  distance = each(0.0007, 0.0009, 0.0013)
  expect runs(spike, :left, distance) is [outer]
    and not outer.is_closed
    and goes(outer, point(-10, distance), point(10, distance))
    and outer.length().is_near(40, 0.01)
    and outer.pieces.map(piece => piece.origin)
      == [:segment(0), :segment(1), :corner(2), :segment(2), :segment(3)]
}

test "a spike at an outline's start is gone around, though its ways cross" {
  spiked = polyline([(0, 10), (-0.0001, 0), (10, 0), (10, -10), (-10, -10), (-10, 0), (0.0001, 0)])
  expect signed_lengths([spiked], :grow, 1, 0.01) == [85.425]
  expect origin_at(pieces_of(offset_region([spiked], :grow, 1, 0.01)), point(0, 11)) == :corner(0)
  expect signed_lengths([spiked], :shrink, 1, 0.01) == [52.0]
}

test "an outline may step backward within a thin tip, and its run still goes around once" {
  (x, y) = (each(-0.0001, 0.0, 0.0001), each(-0.0002, 0.0, 0.0002))
  spiked =
    polyline([(0, 10), (x, 4), (y, 7), (x, 0), (10, 0), (10, -10), (-10, -10), (-10, 0), (0, 0)])
  expect signed_lengths([spiked], :grow, 1, 0.01) is [grown] and grown.is_near(85.425, 0.01)
  expect signed_lengths([spiked], :shrink, 1, 0.01) == [52.0]
}

test "an outline that's thin all over can grow, and shrinks to nothing" {
  (outline, length) = each(
    (polyline([(0, 0), (10, 0), (4, 1e-11)]), 20.0 + tau),
    (polyline([(0, 0), (5, 0), (0, 0), (0, 5), (0, -5)]), 26.0 + 3.0 * pi),
    (polyline([(0, 0), (5, 0), (0, 0), (0, -5), (0, 5)]), 26.0 + 3.0 * pi),
  )

  expect signed_lengths([outline], :grow, 1) == [length.round_to(3)]
  expect signed_lengths([outline], :shrink, 1) == []
}

test "a dropped arc gives no piece, though it sticks out through a thin tip's other way" {
  hook = from_origin([
    line(0, 5),
    arc(1, 5, -2),
    arc(0, 5, 2.0 + each(-0.001, 0.001)),
    line(0, 2),
    line(0, 3),
    line(0, 0),
    line(9, 0),
    line(0, -9),
    line(-9, 0),
  ])

  grown = offset_region([hook], :grow, 1, 0.01)
  expect grown.collapsed == [SegmentId { outline: 0, segment: 2 }]
  expect grown.runs is [run] and run.pieces.all(piece => piece.origin != :segment(2))
  expect origin_at(pieces_of(grown), point(0.5, 6.5)) == :segment(1)
}

test "an outline's spike is gone around whole, though its ways cross by more than the distance" {
  spiked = polyline([(0, 10), (-0.0005, 0), (10, 0), (10, -10), (-10, -10), (-10, 0), (0.0005, 0)])
  expect signed_lengths([spiked], :grow, 0.0007, 0.01) is [grown] and grown.is_near(80, 0.01)
}

test "at under a sixteenth of the tolerance, a spike's offset is cut where its ways cross" {
  spiked = polyline([
    (0, 10),
    (-0.0005, 5),
    (0.0005, 0),
    (10, 0),
    (0, -10),
    (-10, 0),
    (-0.0005, 0),
    (0.0005, 5),
  ])

  expect offset_region([spiked], :grow, 0.0001, 0.01).runs.size > 1
}

// This was found by a long run of generated outlines. The larger circle is gone around and back.
test "a thin tip that ends where it starts keeps its runs on the side that was asked for" {
  rings = Path {
    start: point(3.999999999999995, 2.000000000000002),
    segments: [
      :arc_around(point(6.000000000000002, -3.2852300567432666e-15), -tau),
      :arc_around(point(5.999999999999995, 1.2812305563474084e-15), tau),
      :arc_around(point(5.0000000000000036, 0.9999999999999948), tau),
    ],
  }

  expect signed_lengths([rings], :shrink, 2, 0.00062) == []
  expect signed_lengths([rings], :grow, 2, 0.00062) == [30.338]
}

test "a short stray piece on the wrong side isn't closed into a run" {
  nicked = Path { start: point(-4, -2), segments: [:arc_around(point(-2, -1), -tau), line(-4, 0)] }
  expect signed_lengths([nicked], :shrink, 2.7765, 5.11) == []
}

// Its teeth are so fine that every part of them is in some thin tip.
fn toothed_half_ring() -> Path {
  teeth = List.filled_by(4001, at => {
    step(point(0, 0), pi * F64(at) / 4000.0, if at % 2 == 0 { 11.0 } else { 16.0 })
  })

  Path {
    start: teeth[0],
    segments: teeth[1..].map(end => line(end.x, end.y)) + [line(-10, 0), arc(10, 0, -2)],
  }
}

fn lies_between(run: ClosedRun, inner_radius: F64, outer_radius: F64) -> Bool {
  run.pieces.all(piece => inner_radius - 0.01 <= piece.end.length() <= outer_radius + 0.01)
}

test "a half ring with fine teeth grows outward and shrinks inward, whichever way it's drawn" {
  set_time_limit(120s)
  ring = each(toothed_half_ring(), drawn_backward(toothed_half_ring()))
  expect offset_region([ring], :grow, 0.25, 0.1).runs is [grown]
    and signed_length(grown).is_near(95.2, 0.1)
    and lies_between(grown, 9.75, 16.25)
  expect offset_region([ring], :shrink, 0.25, 0.1).runs is [shrunk]
    and shrunk.length().is_near(66, 0.1)
    and lies_between(shrunk, 10.25, 10.75)
}

test "a toothed half ring can grow by more than its band is wide, or shrink to nothing" {
  set_time_limit(120s)
  expect signed_lengths([toothed_half_ring()], :grow, 3, 0.1) is [grown]
    and grown.is_near(112.5, 0.1)
  expect signed_lengths([toothed_half_ring()], :shrink, 3, 0.1) == []
}

test "a toothed half ring keeps its sides with pointed corners, and as a hole" {
  set_time_limit(120s)
  expect signed_lengths([toothed_half_ring()], :grow, 0.25, 0.1, :pointed) is [grown]
    and grown > 95.2
  expect signed_lengths([rectangle(-30, -30, 30, 30), toothed_half_ring()], :grow, 0.25, 0.1)
      is [edge, hole]
    and edge.is_near(241.6, 0.1)
    and hole.is_near(-66, 0.1)
}

test "a curved hairline that folds back on itself can grow, and shrinks to nothing" {
  hairline = Path {
    start: point(10, 0),
    segments: [arc(-10.003, 0, 2), arc(0, 10.001, -1), arc(-9.998, 0, 1), arc(10, 0, -2)],
  }

  expect signed_lengths([hairline], :grow, 1, 0.012) is [grown] and grown.is_near(69.12, 0.012)
  expect signed_lengths([hairline], :shrink, 1, 0.012) == []
}
