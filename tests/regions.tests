// Grown and shrunk regions that were worked out by hand.

import math { pi, tau }
import parallels { Path, RegionOffset, Resize, Segment, SegmentId, offset, offset_region, point }
import ./drawing {
  circle, describe, describe_region, origin_at, pieces_of, plate, polyline, rectangle,
  signed_lengths,
}
import ./paths { arc, from_origin, line }
import ./strokes { step }

test "a plate is closed by a line, and its start is a corner" {
  outline = each(plate(), polyline([(0, 0), (100, 0), (100, 60), (0, 60), (0, 0)]))
  expect describe_region(offset_region([outline], :grow, 3)) == [
    "(-3 0): 0c0 arc 90 around (0 0) to (0 -3), 0s0 line to (100 -3), "
      + "0c1 arc 90 around (100 0) to (103 0), 0s1 line to (103 60), "
      + "0c2 arc 90 around (100 60) to (100 63), 0s2 line to (0 63), "
      + "0c3 arc 90 around (0 60) to (-3 60), 0s3 line to (-3 0)",
  ]
  expect signed_lengths([outline], :grow, 3) == [338.85]
    and signed_lengths([outline], :shrink, 3) == [296.0]
}

test "a plate that's drawn the other way keeps its curves, and the caller's numbering" {
  outline = polyline([(0, 0), (0, 60), (100, 60), (100, 0)])
  expect describe_region(offset_region([outline], :grow, 3)) == [
    "(-3 0): 0c0 arc 90 around (0 0) to (0 -3), 0s3 line to (100 -3), "
      + "0c3 arc 90 around (100 0) to (103 0), 0s2 line to (103 60), "
      + "0c2 arc 90 around (100 60) to (100 63), 0s1 line to (0 63), "
      + "0c1 arc 90 around (0 60) to (-3 60), 0s0 line to (-3 0)",
  ]
  expect signed_lengths([outline], :shrink, 3) == [296.0]
}

test "a hole's run goes clockwise, until the hole closes" {
  part: List<Path> = [plate(), circle(50, 30, 10, each(tau, -tau))]
  expect signed_lengths(part, :shrink, 3) == [296.0, -81.681]
  expect signed_lengths(part, :grow, 3) == [338.85, -43.982]
  expect signed_lengths(part, :grow, 10) == [382.832]
  expect offset_region(part, :grow, 10).collapsed == [SegmentId { outline: 1, segment: 0 }]
  expect offset_region(part, :shrink, 10).collapsed == []
}

test "an island by the wall pushes the wall's run around it" {
  pocket: List<Path> = [plate(), circle(50, 14, 10)]
  expect signed_lengths(pocket, :shrink, 3) == [349.211]
  expect describe_region(offset_region(pocket, :shrink, 3)) == [
    "(3 3): 0s0 line to (43.072 3), 1s0 arc -238 around (50 14) to (63 14), "
      + "1s0 arc -58 around (50 14) to (56.928 3), 0s0 line to (97 3), "
      + "0s1 line to (97 57), 0s2 line to (3 57), 0s3 line to (3 3)",
  ]
}

test "parts merge, or vanish" {
  squares: List<Path> = [rectangle(0, 0, 10, 10), rectangle(14, 0, 24, 10)]
  expect signed_lengths(squares, :grow, 1) == [46.283, 46.283]
  expect signed_lengths(squares, :grow, 3) == [87.606]
  expect signed_lengths(squares, :shrink, 6) == []
}

test "an outline within a hole is solid again" {
  squares = [10.0, 30.0, 20.0].map(half => rectangle(-half, -half, half, half))
  expect signed_lengths(squares, :grow, 2) == [252.566, -144.0, 92.566]
  expect signed_lengths(squares, :shrink, 2) == [224.0, -172.566, 64.0]
}

test "an outline with no segments is refused" {
  expect offset_region([plate(), polyline([(5, 5)])], :grow, 3) fails :only_a_point(1)
}

test "a narrow mouth leaves a new hole behind it" {
  jar = polyline([
    (0, 0),
    (20, 0),
    (20, 20),
    (11, 20),
    (11, 15),
    (15, 15),
    (15, 5),
    (5, 5),
    (5, 15),
    (9, 15),
    (9, 20),
    (0, 20),
  ])

  // Two arcs of 30 degrees dip into each end of the mouth.
  expect signed_lengths([jar], :grow, 2) == [92.661, -24.094]
}

test "a passage that's exactly wide enough is kept, as a line in and a line out" {
  expect describe_region(offset_region([plate()], :shrink, 30))
    == ["(30 30): 0s0 line to (70 30), 0s2 line to (30 30)"]
  expect signed_lengths([rectangle(0, 0, 10, 10), rectangle(14, 0, 24, 10)], :grow, 2)
    == [52.566, 52.566]
  expect signed_lengths([circle(0, 0, 4), circle(0, 0, 6)], :shrink, 1).sorted()
    == [-31.416, 31.416]
}

test "a distance of zero gives the outlines themselves, with the region on their left" {
  part: List<Path> = [circle(2, 2, 1), polyline([(0, 0), (0, 9), (9, 0)])]
  expect describe_region(offset_region(part, each(Resize.all), 0)) == [
    "(3 2): 0s0 arc -360 around (2 2) to (3 2)",
    "(0 0): 1s2 line to (9 0), 1s1 line to (0 9), 1s0 line to (0 0)",
  ]
}

test "no outlines give no runs, and the tolerance is still stated" {
  expect offset_region([], each(Resize.all), 2).runs.is_empty()
  expect offset_region([], :grow, 2).tolerance == 2e-6
  expect offset_region([plate()], :grow, 2, 0.01).tolerance == 0.01
  expect offset_region([plate(), circle(1e9, 0, 1)], :grow, 2).tolerance.is_near(4.55e-4, 1e-6)
}

test "a repeated point's corner is named after the next segment, in either direction" {
  y = each(9.0, -9.0)
  grown = offset_region([polyline([(0, 0), (0, 0), (9, 0), (9, 0), (0, y), (0, 1e-9)])], :grow, 1)
  expect origin_at(pieces_of(grown), point(-0.6, -0.8 * y.sign())) == :corner(1)
  expect origin_at(pieces_of(grown), point(10, 0)) == :corner(3)
}

test "dropped arcs are reported in the caller's order" {
  slot = from_origin([line(9, 0), arc(9, -2, -2), line(0, -2), arc(0, 0, -2)])
  shrunk = offset_region([circle(0, 20, 9), slot, circle(20, 0, 1)], :shrink, 1)
  expect shrunk.collapsed.map(id => (id.outline, id.segment)) == [(1, 1), (1, 3), (2, 0)]
}

test "a circle that doesn't quite close is still a circle" {
  ring =
    each(circle(0, 0, 3, 6.283), from_origin([arc(6, 0, 2), :arc_around(point(3.0004, 0), pi)]))
  expect signed_lengths([ring], :grow, 1, 0.01) is [grown] and grown.is_near(4.0 * tau, 0.01)
  expect signed_lengths([ring], :shrink, 1, 0.01) is [shrunk] and shrunk.is_near(2.0 * tau, 0.01)
  expect offset_region([ring], :shrink, 3, 0.01).collapsed.size == ring.segments.size
}

test "a keyhole outline is refused, and the same part as two outlines isn't" {
  edge = [(0.0, 0.0), (20.0, 0.0), (20.0, 20.0), (0.0, 20.0)]
  hole = [(5.0, 10.0), (5.0, 15.0), (15.0, 15.0), (15.0, 5.0), (5.0, 5.0), (5.0, 10.0)]
  keyhole = polyline(edge[..] + [(0.0, 10.0)] + hole + [(0.0, 10.0)])
  expect offset_region([keyhole], :grow, 1) fails :contact(_, _)
  expect signed_lengths([rectangle(0, 0, 20, 20), rectangle(5, 5, 15, 15)], :grow, 1)
    == [86.283, -32.0]
}

fn only_run_as_outline(result: RegionOffset) -> Path {
  [run] = result.runs else panic("one run")
  segments = run.pieces.map(piece => match piece.shape {
    :line => Segment.line_to(piece.end)
    :arc(bend) => Segment.arc_to(piece.end, bend.sweep)
  })

  Path { start: run.pieces[0].start, segments }
}

test "a run that's only a line out and back is refused as an outline, and can be offset as a path" {
  shrunk = offset_region([rectangle(0, 0, 30, 10)], :shrink, 5)
  expect describe_region(shrunk) == ["(5 5): 0s0 line to (25 5), 0s2 line to (5 5)"]
  expect shrunk.runs[0].length().is_near(40, 1e-6)
  expect offset_region([only_run_as_outline(shrunk)], :grow, 5) fails :contact(_, _)

  beside = offset(polyline([(5, 5), (25, 5), (5, 5)]), :left, 5)
  expect describe(beside)
    == ["(5 10): s0 line to (25 10), c1 arc -180 around (25 5) to (25 0), s1 line to (5 0)"]
  expect beside.runs[0].length().round_to(3) == 55.708
}

test "a shrunk plate can be fed back in and shrunk again" {
  expect signed_lengths([plate()], :shrink, 5) == [280.0]
  expect signed_lengths([only_run_as_outline(offset_region([plate()], :shrink, 5))], :shrink, 5)
    == [240.0]
}

test "a grown plate that's fed back in shrinks to its sharp corners, and its arcs are dropped" {
  grown = offset_region([only_run_as_outline(offset_region([plate()], :shrink, 5))], :grow, 5)
  expect grown.runs is [run] and run.length().round_to(3) == 311.416
  expect grown.runs[0].pieces.map(piece => piece.shape is :line)
    == [false, true, false, true, false, true, false, true]

  shrunk = offset_region([only_run_as_outline(grown)], :shrink, 5)
  expect describe_region(shrunk)
    == ["(5 5): 0s1 line to (95 5), 0s3 line to (95 55), 0s5 line to (5 55), 0s7 line to (5 5)"]
  expect shrunk.runs[0].length().round_to(3) == 280.0
  expect shrunk.collapsed.map(id => (id.outline, id.segment)) == [(0, 0), (0, 2), (0, 4), (0, 6)]
}

test "two rings around one center grow, until they merge" {
  circles = [10.0, 13.0, 16.0, 19.0].map(radius => circle(0, 0, radius))
  expect describe_region(offset_region(circles, :grow, 1)) == [
    "(9 0): 0s0 arc -360 around (0 0) to (9 0)",
    "(14 0): 1s0 arc 360 around (0 0) to (14 0)",
    "(15 0): 2s0 arc -360 around (0 0) to (15 0)",
    "(20 0): 3s0 arc 360 around (0 0) to (20 0)",
  ]
  expect describe_region(offset_region(circles, :grow, 2))
    == ["(8 0): 0s0 arc -360 around (0 0) to (8 0)", "(21 0): 3s0 arc 360 around (0 0) to (21 0)"]
}

test "a circle of eight arcs that's shrunk by its radius gives no runs, and drops them all" {
  (center, is_by_ends) = (point(0, 0), each(true, false))
  segments = List.filled_by(8, at => {
    end = step(center, F64(at + 1) * pi / 4.0, 100)
    if is_by_ends { Segment.arc_to(end, pi / 4.0) } else { Segment.arc_around(center, pi / 4.0) }
  })

  shrunk = offset_region([Path { start: point(100, 0), segments }], :shrink, 100)
  expect shrunk.runs.is_empty()
  expect shrunk.collapsed == List.filled_by(8, segment => SegmentId { outline: 0, segment })
}
