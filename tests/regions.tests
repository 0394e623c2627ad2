// Grown and shrunk regions that were worked out by hand.

import math { pi, tau }
import parallels {
  ClosedRun, Corners, Origin, Path, Point, RegionOffset, Resize, Segment, SegmentId, offset,
  offset_region, point,
}
import ./drawing {
  circle, describe, describe_region, origin_at, pieces_of, plate, polyline, rectangle,
}
import ./outlines { drawn_backward }
import ./paths { arc, from_origin, line }
import ./strokes { gap, step }
import ./tracks { stop_at, through }

// A clockwise run's is negative.
fn signed_length(run: ClosedRun) -> F64 {
  area = run.pieces.sum(piece => {
    [0.0, 0.25, 0.5, 0.75].sum(part => piece.point_at(part).cross(piece.point_at(part + 0.25)))
  })

  if area < -1e-6 { -run.length() } else { run.length() }
}

fn lengths(
  outlines: [Path],
  resize: Resize,
  distance: F64,
  tolerance: F64? = none,
  corners: Corners = :round,
) -> List<F64> {
  runs = offset_region(outlines, resize, distance, tolerance, corners).runs
  runs.map(run => signed_length(run).round_to(3)).sorted_by(length => -length.abs())
}

test "a plate is closed by a line, and its start is a corner" {
  outline = each(plate(), polyline([(0, 0), (100, 0), (100, 60), (0, 60), (0, 0)]))
  expect describe_region(offset_region([outline], :grow, 3)) == [
    "(-3 0): 0c0 arc 90 around (0 0) to (0 -3), 0s0 line to (100 -3), "
      + "0c1 arc 90 around (100 0) to (103 0), 0s1 line to (103 60), "
      + "0c2 arc 90 around (100 60) to (100 63), 0s2 line to (0 63), "
      + "0c3 arc 90 around (0 60) to (-3 60), 0s3 line to (-3 0)",
  ]
  expect lengths([outline], :grow, 3) == [338.85] and lengths([outline], :shrink, 3) == [296.0]
}

test "a plate that's drawn the other way keeps its curves, and the caller's numbering" {
  outline = polyline([(0, 0), (0, 60), (100, 60), (100, 0)])
  expect describe_region(offset_region([outline], :grow, 3)) == [
    "(-3 0): 0c0 arc 90 around (0 0) to (0 -3), 0s3 line to (100 -3), "
      + "0c3 arc 90 around (100 0) to (103 0), 0s2 line to (103 60), "
      + "0c2 arc 90 around (100 60) to (100 63), 0s1 line to (0 63), "
      + "0c1 arc 90 around (0 60) to (-3 60), 0s0 line to (-3 0)",
  ]
  expect lengths([outline], :shrink, 3) == [296.0]
}

test "a hole's run goes clockwise, until the hole closes" {
  part: List<Path> = [plate(), circle(50, 30, 10, each(tau, -tau))]
  expect lengths(part, :shrink, 3) == [296.0, -81.681]
  expect lengths(part, :grow, 3) == [338.85, -43.982]
  expect lengths(part, :grow, 10) == [382.832]
  expect offset_region(part, :grow, 10).collapsed == [SegmentId { outline: 1, segment: 0 }]
  expect offset_region(part, :shrink, 10).collapsed == []
}

test "an island by the wall pushes the wall's run around it" {
  pocket: List<Path> = [plate(), circle(50, 14, 10)]
  expect lengths(pocket, :shrink, 3) == [349.211]
  expect describe_region(offset_region(pocket, :shrink, 3)) == [
    "(3 3): 0s0 line to (43.072 3), 1s0 arc -238 around (50 14) to (63 14), "
      + "1s0 arc -58 around (50 14) to (56.928 3), 0s0 line to (97 3), "
      + "0s1 line to (97 57), 0s2 line to (3 57), 0s3 line to (3 3)",
  ]
}

test "parts merge, or vanish" {
  squares: List<Path> = [rectangle(0, 0, 10, 10), rectangle(14, 0, 24, 10)]
  expect lengths(squares, :grow, 1) == [46.283, 46.283]
  expect lengths(squares, :grow, 3) == [87.606]
  expect lengths(squares, :shrink, 6) == []
}

test "an outline within a hole is solid again" {
  squares = [10.0, 30.0, 20.0].map(half => rectangle(-half, -half, half, half))
  expect lengths(squares, :grow, 2) == [252.566, -144.0, 92.566]
  expect lengths(squares, :shrink, 2) == [224.0, -172.566, 64.0]
}

test "a spike at the start is gone around, though its ways cross" {
  spiked = polyline([(0, 10), (-0.0001, 0), (10, 0), (10, -10), (-10, -10), (-10, 0), (0.0001, 0)])
  expect lengths([spiked], :grow, 1, 0.01) == [85.425]
  expect origin_at(pieces_of(offset_region([spiked], :grow, 1, 0.01)), point(0, 11)) == :corner(0)
  expect lengths([spiked], :shrink, 1, 0.01) == [52.0]
}

test "an outline with no segments is refused" {
  expect offset_region([plate(), polyline([(5, 5)])], :grow, 3) fails :only_a_point(1)
}

test "a narrow mouth leaves a new hole behind it" {
  jar = polyline([
    (0, 0),
    (20, 0),
    (20, 20),
    (11, 20),
    (11, 15),
    (15, 15),
    (15, 5),
    (5, 5),
    (5, 15),
    (9, 15),
    (9, 20),
    (0, 20),
  ])

  // Two arcs of 30 degrees dip into each end of the mouth.
  expect lengths([jar], :grow, 2) == [92.661, -24.094]
}

test "a passage that's exactly wide enough is kept, as a line in and a line out" {
  expect describe_region(offset_region([plate()], :shrink, 30))
    == ["(30 30): 0s0 line to (70 30), 0s2 line to (30 30)"]
  expect lengths([rectangle(0, 0, 10, 10), rectangle(14, 0, 24, 10)], :grow, 2) == [52.566, 52.566]
  expect lengths([circle(0, 0, 4), circle(0, 0, 6)], :shrink, 1).sorted() == [-31.416, 31.416]
}

test "a distance of zero gives the outlines themselves, with the region on their left" {
  part: List<Path> = [circle(2, 2, 1), polyline([(0, 0), (0, 9), (9, 0)])]
  expect describe_region(offset_region(part, each(Resize.all), 0)) == [
    "(3 2): 0s0 arc -360 around (2 2) to (3 2)",
    "(0 0): 1s2 line to (9 0), 1s1 line to (0 9), 1s0 line to (0 0)",
  ]
}

test "no outlines give no runs, and the tolerance is still stated" {
  expect offset_region([], each(Resize.all), 2).runs.is_empty()
  expect offset_region([], :grow, 2).tolerance == 2e-6
  expect offset_region([plate()], :grow, 2, 0.01).tolerance == 0.01
  expect offset_region([plate(), circle(1e9, 0, 1)], :grow, 2).tolerance.is_near(4.55e-4, 1e-6)
}

test "a repeated point's corner is named after the next segment, in either direction" {
  y = each(9.0, -9.0)
  grown = offset_region([polyline([(0, 0), (0, 0), (9, 0), (9, 0), (0, y), (0, 1e-9)])], :grow, 1)
  expect origin_at(pieces_of(grown), point(-0.6, -0.8 * y.sign())) == :corner(1)
  expect origin_at(pieces_of(grown), point(10, 0)) == :corner(3)
}

test "dropped arcs are reported in the caller's order" {
  slot = from_origin([line(9, 0), arc(9, -2, -2), line(0, -2), arc(0, 0, -2)])
  shrunk = offset_region([circle(0, 20, 9), slot, circle(20, 0, 1)], :shrink, 1)
  expect shrunk.collapsed.map(id => (id.outline, id.segment)) == [(1, 1), (1, 3), (2, 0)]
}

test "a circle that doesn't quite close is still a circle" {
  ring =
    each(circle(0, 0, 3, 6.283), from_origin([arc(6, 0, 2), :arc_around(point(3.0004, 0), pi)]))
  expect lengths([ring], :grow, 1, 0.01) is [grown] and grown.is_near(4.0 * tau, 0.01)
  expect lengths([ring], :shrink, 1, 0.01) is [shrunk] and shrunk.is_near(2.0 * tau, 0.01)
  expect offset_region([ring], :shrink, 3, 0.01).collapsed.size == ring.segments.size
}

test "a keyhole outline is refused, and the same part as two outlines isn't" {
  edge = [(0.0, 0.0), (20.0, 0.0), (20.0, 20.0), (0.0, 20.0)]
  hole = [(5.0, 10.0), (5.0, 15.0), (15.0, 15.0), (15.0, 5.0), (5.0, 5.0), (5.0, 10.0)]
  keyhole = polyline(edge[..] + [(0.0, 10.0)] + hole + [(0.0, 10.0)])
  expect offset_region([keyhole], :grow, 1) fails :contact(_, _)
  expect lengths([rectangle(0, 0, 20, 20), rectangle(5, 5, 15, 15)], :grow, 1) == [86.283, -32.0]
}

fn only_run_as_outline(result: RegionOffset) -> Path {
  [run] = result.runs else panic("one run")
  segments = run.pieces.map(piece => match piece.shape {
    :line => Segment.line_to(piece.end)
    :arc(bend) => Segment.arc_to(piece.end, bend.sweep)
  })

  Path { start: run.pieces[0].start, segments }
}

test "a run that's only a line out and back is refused as an outline, and can be offset as a path" {
  shrunk = offset_region([rectangle(0, 0, 30, 10)], :shrink, 5)
  expect describe_region(shrunk) == ["(5 5): 0s0 line to (25 5), 0s2 line to (5 5)"]
  expect shrunk.runs[0].length().is_near(40, 1e-6)
  expect offset_region([only_run_as_outline(shrunk)], :grow, 5) fails :contact(_, _)

  beside = offset(polyline([(5, 5), (25, 5), (5, 5)]), :left, 5)
  expect describe(beside)
    == ["(5 10): s0 line to (25 10), c1 arc -180 around (25 5) to (25 0), s1 line to (5 0)"]
  expect beside.runs[0].length().round_to(3) == 55.708
}

test "a shrunk plate can be fed back in and shrunk again" {
  expect lengths([plate()], :shrink, 5) == [280.0]
  expect lengths([only_run_as_outline(offset_region([plate()], :shrink, 5))], :shrink, 5) == [240.0]
}

test "a grown plate that's fed back in shrinks to its sharp corners, and its arcs are dropped" {
  grown = offset_region([only_run_as_outline(offset_region([plate()], :shrink, 5))], :grow, 5)
  expect grown.runs is [run] and run.length().round_to(3) == 311.416
  expect grown.runs[0].pieces.map(piece => piece.shape is :line)
    == [false, true, false, true, false, true, false, true]

  shrunk = offset_region([only_run_as_outline(grown)], :shrink, 5)
  expect describe_region(shrunk)
    == ["(5 5): 0s1 line to (95 5), 0s3 line to (95 55), 0s5 line to (5 55), 0s7 line to (5 5)"]
  expect shrunk.runs[0].length().round_to(3) == 280.0
  expect shrunk.collapsed.map(id => (id.outline, id.segment)) == [(0, 0), (0, 2), (0, 4), (0, 6)]
}

test "two rings around one center grow, until they merge" {
  circles = [10.0, 13.0, 16.0, 19.0].map(radius => circle(0, 0, radius))
  expect describe_region(offset_region(circles, :grow, 1)) == [
    "(9 0): 0s0 arc -360 around (0 0) to (9 0)",
    "(14 0): 1s0 arc 360 around (0 0) to (14 0)",
    "(15 0): 2s0 arc -360 around (0 0) to (15 0)",
    "(20 0): 3s0 arc 360 around (0 0) to (20 0)",
  ]
  expect describe_region(offset_region(circles, :grow, 2))
    == ["(8 0): 0s0 arc -360 around (0 0) to (8 0)", "(21 0): 3s0 arc 360 around (0 0) to (21 0)"]
}

test "a circle of eight arcs that's shrunk by its radius gives no runs, and drops them all" {
  (center, is_by_ends) = (point(0, 0), each(true, false))
  segments = List.filled_by(8, at => {
    end = step(center, F64(at + 1) * pi / 4.0, 100)
    if is_by_ends { Segment.arc_to(end, pi / 4.0) } else { Segment.arc_around(center, pi / 4.0) }
  })

  shrunk = offset_region([Path { start: point(100, 0), segments }], :shrink, 100)
  expect shrunk.runs.is_empty()
  expect shrunk.collapsed == List.filled_by(8, segment => SegmentId { outline: 0, segment })
}

test "a way may step backward within a thin tip, and its run still goes around once" {
  (x, y) = (each(-0.0001, 0.0, 0.0001), each(-0.0002, 0.0, 0.0002))
  spiked =
    polyline([(0, 10), (x, 4), (y, 7), (x, 0), (10, 0), (10, -10), (-10, -10), (-10, 0), (0, 0)])
  expect lengths([spiked], :grow, 1, 0.01) is [grown] and grown.is_near(85.425, 0.01)
  expect lengths([spiked], :shrink, 1, 0.01) == [52.0]
}

test "an outline that's thin all over can grow, and shrinks to nothing" {
  (outline, length) = each(
    (polyline([(0, 0), (10, 0), (4, 1e-11)]), 20.0 + tau),
    (polyline([(0, 0), (5, 0), (0, 0), (0, 5), (0, -5)]), 26.0 + 3.0 * pi),
    (polyline([(0, 0), (5, 0), (0, 0), (0, -5), (0, 5)]), 26.0 + 3.0 * pi),
  )

  expect lengths([outline], :grow, 1) == [length.round_to(3)]
  expect lengths([outline], :shrink, 1) == []
}

test "a dropped arc gives no piece, though it sticks out through a thin tip's other way" {
  hook = from_origin([
    line(0, 5),
    arc(1, 5, -2),
    arc(0, 5, 2.0 + each(-0.001, 0.001)),
    line(0, 2),
    line(0, 3),
    line(0, 0),
    line(9, 0),
    line(0, -9),
    line(-9, 0),
  ])

  grown = offset_region([hook], :grow, 1, 0.01)
  expect grown.collapsed == [SegmentId { outline: 0, segment: 2 }]
  expect grown.runs is [run] and run.pieces.all(piece => piece.origin != :segment(2))
  expect origin_at(pieces_of(grown), point(0.5, 6.5)) == :segment(1)
}

test "a thin tip is gone around whole, though its ways cross by more than the distance" {
  spiked = polyline([(0, 10), (-0.0005, 0), (10, 0), (10, -10), (-10, -10), (-10, 0), (0.0005, 0)])
  expect lengths([spiked], :grow, 0.0007, 0.01) is [grown] and grown.is_near(80, 0.01)
}

test "at under a sixteenth of the tolerance, such a tip's offset is cut where its ways cross" {
  spiked = polyline([
    (0, 10),
    (-0.0005, 5),
    (0.0005, 0),
    (10, 0),
    (0, -10),
    (-10, 0),
    (-0.0005, 0),
    (0.0005, 5),
  ])

  expect offset_region([spiked], :grow, 0.0001, 0.01).runs.size > 1
}

// This was found by a long run of generated outlines. The larger circle is gone around and back.
test "a thin tip that ends where it starts keeps its runs on the side that was asked for" {
  rings = Path {
    start: point(3.999999999999995, 2.000000000000002),
    segments: [
      :arc_around(point(6.000000000000002, -3.2852300567432666e-15), -tau),
      :arc_around(point(5.999999999999995, 1.2812305563474084e-15), tau),
      :arc_around(point(5.0000000000000036, 0.9999999999999948), tau),
    ],
  }

  expect lengths([rings], :shrink, 2, 0.00062) == []
  expect lengths([rings], :grow, 2, 0.00062) == [30.338]
}

test "a short stray piece on the wrong side isn't closed into a run" {
  nicked = Path { start: point(-4, -2), segments: [:arc_around(point(-2, -1), -tau), line(-4, 0)] }
  expect lengths([nicked], :shrink, 2.7765, 5.11) == []
}

// The first stop is long enough that crowded corners are passed over in the second.
test "a touch is allowed in a crowded corner's tip, and refused outside it" {
  set_time_limit(120s)
  stops = stop_at(point(0, 0), 0.015, 0, 1000) + stop_at(point(10, 0), 0.012, 7200, 7300)
  edge = [point(-50, 0)] + stops + [point(50, 0)]
  expect lengths([through(edge + [point(0, -50)])], :grow, 2, 0.1) is [grown]
    and grown.is_near(254, 0.1)

  crossed = through(edge + [point(30, 9), point(0, -50)])
  expect lengths([crossed], :grow, 2, 0.1) fails :contact(
    SegmentId { segment: 1100, .. },
    SegmentId { segment: 1102, .. },
  )
}

// Its teeth are so fine that every part of them is in some thin tip.
fn toothed_half_ring() -> Path {
  teeth = List.filled_by(4001, at => {
    step(point(0, 0), pi * F64(at) / 4000.0, if at % 2 == 0 { 11.0 } else { 16.0 })
  })

  Path {
    start: teeth[0],
    segments: teeth[1..].map(end => line(end.x, end.y)) + [line(-10, 0), arc(10, 0, -2)],
  }
}

fn lies_between(run: ClosedRun, inner_radius: F64, outer_radius: F64) -> Bool {
  run.pieces.all(piece => inner_radius - 0.01 <= piece.end.length() <= outer_radius + 0.01)
}

test "a half ring with fine teeth grows outward and shrinks inward, whichever way it's drawn" {
  set_time_limit(120s)
  ring = each(toothed_half_ring(), drawn_backward(toothed_half_ring()))
  expect offset_region([ring], :grow, 0.25, 0.1).runs is [grown]
    and signed_length(grown).is_near(95.2, 0.1)
    and lies_between(grown, 9.75, 16.25)
  expect offset_region([ring], :shrink, 0.25, 0.1).runs is [shrunk]
    and shrunk.length().is_near(66, 0.1)
    and lies_between(shrunk, 10.25, 10.75)
}

test "it grows by more than its band is wide, and then shrinks to nothing" {
  set_time_limit(120s)
  expect lengths([toothed_half_ring()], :grow, 3, 0.1) is [grown] and grown.is_near(112.5, 0.1)
  expect lengths([toothed_half_ring()], :shrink, 3, 0.1) == []
}

test "it keeps its sides with pointed corners, and as a hole" {
  set_time_limit(120s)
  expect lengths([toothed_half_ring()], :grow, 0.25, 0.1, :pointed) is [grown] and grown > 95.2
  expect lengths([rectangle(-30, -30, 30, 30), toothed_half_ring()], :grow, 0.25, 0.1)
      is [edge, hole]
    and edge.is_near(241.6, 0.1)
    and hole.is_near(-66, 0.1)
}

test "a curved hairline that folds back on itself can grow, and shrinks to nothing" {
  hairline = Path {
    start: point(10, 0),
    segments: [arc(-10.003, 0, 2), arc(0, 10.001, -1), arc(-9.998, 0, 1), arc(10, 0, -2)],
  }

  expect lengths([hairline], :grow, 1, 0.012) is [grown] and grown.is_near(69.12, 0.012)
  expect lengths([hairline], :shrink, 1, 0.012) == []
}

// Returns the outline and the origin of each piece that starts or ends at a place.
fn meeting_at(result: RegionOffset, at: Point) -> List<(Int, Origin)> {
  result.runs
    .flat_map(run => run.pieces)
    .filter(piece => gap(piece.start, at) <= 0.01 or gap(piece.end, at) <= 0.01)
    .map(piece => (piece.outline, piece.origin))
}

test "a plate's corners come to points, whichever way it's drawn" {
  expect describe_region(offset_region([plate()], :grow, 3, corners: :pointed)) == [
    "(-3 0): 0c0 line to (-3 -3), 0c0 line to (0 -3), 0s0 line to (100 -3), "
      + "0c1 line to (103 -3), 0c1 line to (103 0), 0s1 line to (103 60), "
      + "0c2 line to (103 63), 0c2 line to (100 63), 0s2 line to (0 63), "
      + "0c3 line to (-3 63), 0c3 line to (-3 60), 0s3 line to (-3 0)",
  ]

  turned = polyline([(0, 0), (0, 60), (100, 60), (100, 0)])
  expect describe_region(offset_region([turned], :grow, 3, corners: :pointed)) == [
    "(-3 0): 0c0 line to (-3 -3), 0c0 line to (0 -3), 0s3 line to (100 -3), "
      + "0c3 line to (103 -3), 0c3 line to (103 0), 0s2 line to (103 60), "
      + "0c2 line to (103 63), 0c2 line to (100 63), 0s1 line to (0 63), "
      + "0c1 line to (-3 63), 0c1 line to (-3 60), 0s0 line to (-3 0)",
  ]
  expect lengths([each(plate(), turned)], :grow, 3, corners: :pointed) == [344.0]
}

test "a hole's corners come to points as the region shrinks" {
  part: List<Path> = [plate(), rectangle(40, 20, 60, 40)]
  expect lengths(part, :shrink, 3, corners: :pointed) == [296.0, -104.0]
  expect meeting_at(offset_region(part, :shrink, 3, corners: :pointed), point(37, 17))
    == [(1, :corner(0)), (1, :corner(0))]
  expect lengths(part, :grow, 3, corners: :pointed) == [344.0, -56.0]
}

test "a corner stays round where its point would be too near another outline" {
  part: List<Path> = [rectangle(0, 0, 10, 10), circle(13, 13, 2)]
  expect lengths(part, :grow, 1, corners: :pointed) == [47.571, 18.85]
}

test "two parts' points both stay round if they would cross, and may touch" {
  [crossing, touching] = [11.8, 12.0].map(from => {
    squares: List<Path> = [rectangle(0, 0, 10, 10), rectangle(from, from, from + 10.0, from + 10.0)]
    lengths(
      if each(false, true) { squares.reversed() } else { squares },
      :grow,
      1,
      corners: :pointed,
    )
  }) else panic("there are two")

  expect crossing == [47.571, 47.571] and touching == [48.0, 48.0]
}

test "the two halves of a stretched arc have no corner between them to take a point" {
  ring = [Path { start: point(1, 0), segments: [:arc_around(point(0, 0), tau - 0.1)] }]
  [round, pointed] = [Corners.round, Corners.pointed].map(corners => {
    pieces = offset_region(ring, :grow, 1e5, 1, corners).runs[0].pieces
    pieces.filter(piece => piece.origin == :segment(0))
  }) else panic("there are two")

  expect round.size == 3 and pointed == round
}
