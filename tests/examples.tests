// Offsets that were worked out by hand.

import math { pi, tau }
import parallels { Path, Segment, Side, offset, point }
import ./drawing { describe, polyline }

test "an inner corner is cut, and an outer one is bridged" {
  elbow = polyline([(0, 0), (10, 0), (10, 10)])
  expect describe(offset(elbow, :left, 2)) == ["(0 2): s0 line to (8 2), s1 line to (8 10)"]
  expect describe(offset(elbow, :right, 2))
    == ["(0 -2): s0 line to (10 -2), c1 arc 90 around (10 0) to (12 0), s1 line to (12 10)"]
}

fn rounded_elbow() -> Path {
  Path {
    start: point(0, 0),
    segments: [:line_to(point(9, 0)), :arc_to(point(10, 1), pi / 2.0), :line_to(point(10, 10))],
  }
}

test "an arc keeps its center" {
  inner = offset(rounded_elbow(), :left, 0.25)
  expect describe(inner)
    == ["(0 0.25): s0 line to (9 0.25), s1 arc 90 around (9 1) to (9.75 1), s2 line to (9.75 10)"]
  expect inner.runs[0].pieces[1].shape is :arc(arc) and arc.radius.is_near(0.75, 1e-12)
  expect inner.runs[0].length().is_near(18.0 + 0.75 * pi / 2.0, 1e-12)
  expect inner.collapsed == []
}

test "a bend that's too tight loses its arc and its false loop" {
  inner = offset(rounded_elbow(), :left, 3)
  expect describe(inner) == ["(0 3): s0 line to (7 3), s2 line to (7 10)"]
  expect inner.collapsed == [1]
}

test "a bend whose radius is the distance becomes a sharp corner" {
  inner = offset(rounded_elbow(), :left, 1)
  expect describe(inner) == ["(0 1): s0 line to (9 1), s2 line to (9 10)"]
  expect inner.collapsed == [1]
}

test "a sharp tip is bridged on its outside, though its coordinates were rounded" {
  // At 10 the arc leaves straight back along the line. At any less, it first dips just below it.
  top = each(10.0001, 10.0, 9.999999999999, 9.9999)
  thorn = Path {
    start: point(0, 0),
    segments: [:line_to(point(10, 0)), :arc_to(point(0, top), -pi / 2.0)],
  }

  expect describe(offset(thorn, :right, 1)) == [
    "(0 -1): s0 line to (10 -1), c1 arc 180 around (10 0) to (10 1), "
      + "s1 arc -90 around (10 10) to (1 10)",
  ]
  expect describe(offset(thorn, :left, 1))
    == ["(0 1): s0 line to (3.675 1), s1 arc -55 around (10 10) to (-1 10)"]
}

test "a sharp tip whose point is repeated is still bridged on its outside" {
  tip = Segment.line_to(point(10, 0))
  thorn = Path { start: point(0, 0), segments: [tip, tip, :arc_to(point(0, 9.9999), -pi / 2.0)] }
  expect offset(thorn, :right, 1).runs.map(run => run.pieces.map(piece => piece.origin))
    == [[:segment(0), :corner(2), :segment(2)]]
  expect offset(thorn, :left, 1).runs.size == 1
}

test "a narrow passage splits the offset, and the pocket behind it is kept" {
  flask = polyline([
    (0, 0),
    (12, 0),
    (12, -9),
    (0, -9),
    (0, -30),
    (30, -30),
    (30, -9),
    (18, -9),
    (18, 0),
    (30, 0),
  ])
  expect describe(offset(flask, :left, 5)) == [
    "(0 5): s0 line to (12 5), c1 arc -37 around (12 0) to (15 4), "
      + "c8 arc -37 around (18 0) to (18 5), s8 line to (30 5)",
    "(15 -13): c2 arc -37 around (12 -9) to (12 -14), s2 line to (5 -14), s3 line to (5 -25), "
      + "s4 line to (25 -25), s5 line to (25 -14), s6 line to (18 -14), "
      + "c7 arc -37 around (18 -9) to (15 -13), closed",
  ]
}

test "a slot that's exactly wide enough is entered and left along one line" {
  slot = polyline([(0, 0), (9, 0), (9, 2), (0, 2)])
  expect describe(offset(slot, :left, 1)) == ["(0 1): s0 line to (8 1), s2 line to (0 1), closed"]
  expect describe(offset(slot, :left, 1.001)) == []
}

test "a path that ends at its start is still open there" {
  square = polyline([(0, 0), (4, 0), (4, 4), (0, 4), (0, 0)])
  expect describe(offset(square, :left, 1))
    == ["(1 1): s0 line to (3 1), s1 line to (3 3), s2 line to (1 3), s3 line to (1 1), closed"]
  [outside] = offset(square, :right, 1).runs else panic("one run")
  expect outside.pieces.size == 7 and not outside.is_closed
}

test "a full circle gives a full circle" {
  ring = Path { start: point(3, 0), segments: [:arc_around(point(0, 0), tau)] }
  expect describe(offset(ring, :right, 1)) == ["(4 0): s0 arc 360 around (0 0) to (4 0), closed"]
  expect describe(offset(ring, :left, 4)) == [] and offset(ring, :left, 4).collapsed == [0]
}

test "a path with no length has no offset" {
  expect offset(polyline([(1, 1)]), each(Side.all), 1).runs.is_empty()
  expect offset(polyline([(1, 1), (1, 1)]), :left, 1).runs.is_empty()
}

test "a distance of zero gives the path itself" {
  expect describe(offset(rounded_elbow(), each(Side.all), 0))
    == ["(0 0): s0 line to (9 0), s1 arc 90 around (9 1) to (10 1), s2 line to (10 10)"]
}

test "a nearly repeated point throws no arc to the wrong side" {
  elbow = polyline([(0, 0), (10, 0), (10.0 - 1e-9, -1e-9), (10, 10)])
  expect describe(offset(elbow, :left, 2)) == ["(0 2): s0 line to (8 2), s2 line to (8 10)"]
}

test "a point that wobbles across a corner throws no arc to the wrong side" {
  // Both extra points are within an eighth of the tolerance of the corner, but not of each other.
  elbow = polyline([(0, 0), (10, 0), (10.001, 0), (9.9996, 0), (10, 10)])
  expect describe(offset(elbow, :left, 2, tolerance: 0.01))
    == ["(0 2): s0 line to (8 2), s3 line to (8 10)"]
}

test "a bridge far shorter than the tolerance is left out" {
  kinked = polyline([(0, 0), (10, 0), (20, -0.001)])
  expect offset(kinked, :left, 1, tolerance: 0.01).runs[0].pieces.size == 2
  expect offset(kinked, :left, 1, tolerance: 1e-6).runs[0].pieces.size == 3
}

test "the stated tolerance is the caller's, or else the default" {
  expect offset(rounded_elbow(), :left, 2, tolerance: 0.01).tolerance == 0.01
  expect offset(rounded_elbow(), :left, 2).tolerance == 2e-6
  expect offset(polyline([(1e9, 0), (1e9, 1)]), :left, 2).tolerance.is_near(4.55e-4, 1e-6)
}

fn refusal(path: Path, distance: F64, tolerance: F64? = none) -> Text? {
  _ = offset(path, :left, distance, tolerance) catch problem { return "{problem}" }
  none
}

test "a refusal says what's wrong" {
  expect refusal(polyline([(0, 0), (1, 0), (F64.nan(), 0)]), 1)
    == "segment 1 needs coordinates from -1e100 to 1e100"
  expect refusal(polyline([(0, 1e101)]), 1)
    == "the path's start needs coordinates from -1e100 to 1e100"
  expect refusal(Path { start: point(0, 0), segments: [:arc_to(point(1, 0), 7)] }, 1)
    == "segment 0 needs a sweep of under a full turn, or up to one if it's around a center"

  line = polyline([(0, 0), (2.0.powi(40), 0)])
  expect refusal(line, -1) == "the distance has to be from 0 to 1e100"
  expect refusal(line, 1, tolerance: 0.0) == "the tolerance has to be above 0 and at most 1e100"
  expect refusal(line, 0, tolerance: 0.4) == "at this size, the tolerance has to be at least 0.5"
  expect refusal(line, 0, tolerance: 0.5) == none
}

test "a cut corner is exactly where the two pieces cross" {
  [run] = offset(polyline([(0, 0), (10, 0), (10, 10)]), :left, 2).runs else panic("one run")
  expect run.pieces[0].end == point(8, 2)
}

test "a distance can be far smaller than the path, or far larger" {
  zigzag = polyline([(0, 0), (10, 0), (10, 10), (20, 10)])
  [close] = offset(zigzag, :left, 1e-8).runs else panic("one run")
  expect close.pieces.map(piece => piece.origin)
    == [:segment(0), :segment(1), :corner(2), :segment(2)]
  expect close.length().is_near(30.0 + 1e-8 * (pi / 2.0 - 2.0), 1e-11)

  // The bridge stops where the path's start becomes the nearest point, halfway around.
  [far] = offset(zigzag, :left, 1e6).runs else panic("one run")
  expect far.pieces.map(piece => piece.origin) == [:corner(2), :segment(2)]
  expect (far.length() / 1e6).is_near(pi / 4.0, 1e-4)
}

test "a nearly straight arc stays an arc, and is followed precisely" {
  flat = Path { start: point(0, 0), segments: [:arc_to(point(8, 0), 1e-11), :line_to(point(8, 9))] }
  [run] = offset(flat, :left, 1).runs else panic("one run")
  expect run.pieces[0].shape is :arc(_) and run.pieces[0].end.x.is_near(7, 1e-12)
  expect run.pieces[0].point_at(4.0 / 7.0).y.is_near(1.0 - 1e-11, 1e-14)
}

test "a run of two tiny pieces survives in map coordinates" {
  corner = polyline([(500_000, 6e6), (500_001.001, 6e6), (500_001.001, 6_000_001.001)])
  [run] = offset(corner, :left, 1).runs else panic("one run")
  expect run.pieces.size == 2 and run.length().is_near(0.002, 1e-6)

  // These two meet smoothly, and used to be joined a second time, backward, which cut both away.
  start = point(500_000, 6e6)
  curl = Path {
    start,
    segments: [
      :arc_to(start + point(-1.205464841983453, -1.3629396367200526), 4),
      :arc_to(start + point(-0.11144953501023247, 1.4935885955296655), 3),
    ],
  }

  expect offset(curl, :left, 1).runs.first() is some(tiny) and tiny.length().is_near(0.00324, 1e-5)
}

test "a nearly straight lane in map coordinates has one marking" {
  // It turns right by 3.4e-7 radians.
  lane = polyline([
    (500_000, 6e6),
    (499_997.643068223, 6_000_009.718275187),
    (499_995.28613975336, 6_000_019.436551175),
  ])

  expect offset(lane, :left, 1).runs.map(run => run.length().round_to(3)) == [20.0]
}

test "an arc around a center that doesn't turn is a line, and isn't reported" {
  sweep = each(0.0, -0.0, 1e-17, -1e-17)
  still = Path { start: point(0, 0), segments: [:arc_around(point(0, 0.5), sweep)] }
  expect offset(still, each(Side.all), 1).collapsed == []
}

// The last segment's length used to round to zero as it was shifted, which panicked.
test "an arc with the smallest sweep that there is counts as a repeated point" {
  start = point(0, 0)
  lead: List<Segment> = [:line_to(point(0.1, 0)), :arc_to(point(2, 0), 1)]
  with_arc = Path { start, segments: lead + [:arc_around(point(2, 1.1), 5e-324)] }
  with_repeat = Path { start, segments: lead + [:line_to(point(2, 0))] }
  expect offset(with_arc, :left, 1, 0.8) == offset(with_repeat, :left, 1, 0.8)
}

test "an arc that doesn't shrink isn't reported, however small it is" {
  hook = Path {
    start: point(0, 0),
    segments: [:arc_around(point(0, 1e-15), 3), :line_to(point(1, 0))],
  }

  expect offset(hook, :left, 1e-15).collapsed == [0]
  expect offset(hook, :right, 1e-15).collapsed == []
  expect offset(hook, each(Side.all), 0).collapsed == []
}

test "an arc is returned as a line if it's no longer than half the tolerance" {
  // The bridge is a quarter of a circle of radius 1, so it's 1.5708 long.
  elbow = polyline([(0, 0), (10, 0), (10, 10)])
  expect describe(offset(elbow, :right, 1, tolerance: 3.15))
    == ["(0 -1): s0 line to (10 -1), c1 line to (11 0), s1 line to (11 10)"]
  expect describe(offset(elbow, :right, 1, tolerance: 3.14))
    == ["(0 -1): s0 line to (10 -1), c1 arc 90 around (10 0) to (11 0), s1 line to (11 10)"]
}

test "a run is dropped if it's no longer than half the tolerance" {
  corner = polyline([(0, 0), (1.25, 0), (1.25, 1.25)])
  expect describe(offset(corner, :left, 1, tolerance: 1.01)) == []
  expect describe(offset(corner, :left, 1, tolerance: 0.99))
    == ["(0 1): s0 line to (0.25 1), s1 line to (0.25 1.25)"]
}

test "a hole that's barely wider than the tool gives no run of a single point" {
  // The offset's two arcs are 0.0045 and 0.0012 long: one becomes a line, and the other a sliver.
  center = point(0, 0)
  hole = Path {
    start: point(3.0009, 0),
    segments: [:arc_around(center, 5), :arc_around(center, tau - 5.0)],
  }

  expect describe(offset(hole, :left, 3, tolerance: 0.01)) == []
}

test "a segment repeats a point if it stays within an eighth of the tolerance" {
  stair = polyline([(0, 0), (4, 0), (4, 0.125), (8, 0)])
  expect describe(offset(stair, :left, 0, tolerance: 1.01))
    == ["(0 0): s0 line to (4 0), s2 line to (8 0)"]
  expect describe(offset(stair, :left, 0, tolerance: 0.99))
    == ["(0 0): s0 line to (4 0), s1 line to (4 0.125), s2 line to (8 0)"]
}
