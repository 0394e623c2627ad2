import math { pi }
import ../geometry/plane { distance, point }
import ./input { Path, Segment, Side }

fn raw(segments: [Segment], side: Side, by: F64) -> RawOffset {
  shift(Request(Path { start: point(0, 0), segments }, side, by, none))
}

fn RawOffset.origins(self) -> List<Origin> { @pieces.map(piece => piece.origin) }

test "an outer corner is bridged, and an inner one isn't" {
  elbow: List<Segment> = [:line_to(point(4, 0)), :line_to(point(4, 4))]
  expect raw(elbow, :left, 1).origins() == [:segment(0), :segment(1)]

  outer = raw(elbow, :right, 1)
  expect outer.origins() == [:segment(0), :corner(1), :segment(1)]
  arc = outer.pieces[1].curve
  expect arc.start == point(4, -1) and distance(arc.end, point(5, 0)) < 1e-12
  expect arc.curvature == 1.0 and arc.sweep() == pi / 2.0
}

test "a smooth joint needs no bridge" {
  hook: List<Segment> = [:line_to(point(4, 0)), :arc_to(point(4, 4), pi), :line_to(point(0, 4))]
  expect raw(hook, each(Side.all), 1).origins() == [:segment(0), :segment(1), :segment(2)]
}

test "a repeated point gives no piece and no second corner" {
  path: List<Segment> = [:line_to(point(4, 0)), :line_to(point(4, 0)), :line_to(point(4, 4))]
  expect raw(path, :right, 1).origins() == [:segment(0), :corner(2), :segment(2)]
}

test "an arc with no radius left is dropped and reported" {
  hook: List<Segment> = [:line_to(point(4, 0)), :arc_to(point(4, 4), pi), :line_to(point(0, 4))]
  inner = raw(hook, :left, each(2.0, 2.5))
  expect inner.origins() == [:segment(0), :segment(2)] and inner.collapsed == [1]
  expect raw(hook, :left, 1.999).collapsed == [] and raw(hook, :right, 2.5).collapsed == []
}

test "an arc that's too short to keep is still reported if it collapses" {
  expect raw([:arc_around(point(0, 1e-9), 1)], :left, 1).collapsed == [0]
}

test "a path that goes back along itself is bridged on either side" {
  back: List<Segment> = [:line_to(point(0.3, 0.9)), :line_to(point(0.1, 0.3))]
  pieces = raw(back, each(Side.all), 1).pieces
  expect pieces.size == 3 and pieces[1].curve.sweep().abs().is_near(pi, 1e-12)
}

test "a cusp is bridged only on its outer side" {
  // It comes back above the line, so the left is the inside.
  thorn: List<Segment> = [:line_to(point(9, 0)), :arc_around(point(9, 5), -1)]
  expect raw(thorn, :left, 1).origins() == [:segment(0), :segment(1)]
  expect raw(thorn, :right, 1).origins() == [:segment(0), :corner(1), :segment(1)]
}
