import math { pi, tau }
import ../geometry/plane { point }
import ./input { Segment }

fn path_of(segments: [Segment]) -> Path { Path { start: point(0, 0), segments } }

fn ruler() -> Path { path_of([:line_to(point(100, 0))]) }

test "each segment starts where the one before it ends" {
  path = path_of([:line_to(point(4, 0)), :arc_around(point(4, 1), pi), :arc_to(point(4, 4), -pi)])
  source = Request(path, :left, 1, none).source
  expect source.size == 3
  expect source[1].start == point(4, 0) and source[2].start == source[1].end
  expect source[2].middle().x.is_near(3, 1e-12)
}

test "a segment with no direction becomes a dot" {
  segment: Segment = each(
    :line_to(point(1, 0)),
    :line_to(point(1, 1e-17)),
    :arc_to(point(1, 0), 2),
    :arc_around(point(1, 0), 2),
    :arc_around(point(5, 5), 0),
  )
  expect Request(path_of([:line_to(point(1, 0)), segment]), :left, 1, none).source[1].length == 0.0
}

test "a nearly repeated point is welded, and the next line makes up the difference" {
  path = path_of([:line_to(point(1, 0)), :line_to(point(1, 1e-9)), :line_to(point(2, 0))])
  source = Request(path, :left, 1, none).source
  expect source[1].length == 0.0
  expect source[2].start == point(1, 0) and source[2].end == point(2, 0)
}

test "welding many short segments never strays from the path" {
  var segments = List<Segment>()
  for step in 1..=100 { segments.push(:line_to(point(F64(step) / 1000.0, 0))) }
  for index, curve in Request(path_of(segments), :left, 1, 0.08).source {
    expect curve.end.x.is_near(F64(index + 1) / 1000.0, 0.0101)
  }
}

test "a number that's out of range is refused, with its place" {
  bad = each(F64.nan(), F64.infinity(), -1e101)
  fine: Segment = :line_to(point(1, 1))
  expect Request(Path { start: point(0, bad), segments: [] }, :left, 1, none) fails :bad_start
  expect Request(path_of([fine, :line_to(point(bad, 0))]), :left, 1, none) fails :bad_point(1)
  expect Request(path_of([:arc_to(point(0, bad), 1)]), :left, 1, none) fails :bad_point(0)
  expect Request(path_of([:arc_around(point(bad, 0), 1)]), :left, 1, none) fails :bad_point(0)
  expect Request(path_of([fine, :arc_to(point(2, 0), bad)]), :left, 1, none) fails :bad_sweep(1)
  expect Request(path_of([:arc_around(point(2, 0), bad)]), :left, 1, none) fails :bad_sweep(0)
  expect Request(ruler(), :left, bad, none) fails :bad_distance
  expect Request(ruler(), :left, 1, bad) fails :bad_tolerance
}

test "a negative distance and a tolerance of zero are refused" {
  expect Request(ruler(), :left, -1, none) fails :bad_distance
  expect Request(ruler(), :left, 1, 0.0) fails :bad_tolerance
}

test "only an arc around a center can be a full circle" {
  expect Request(path_of([:arc_to(point(1, 0), tau)]), :left, 1, none) fails :bad_sweep(0)
  expect Request(path_of([:arc_around(point(1, 0), -tau)]), :left, 1, none).source.size == 1
}

test "the tolerance is the caller's, or else a millionth of the distance" {
  expect Request(ruler(), :left, 2, 0.01).tolerance() == 0.01
  expect Request(ruler(), :left, 2, none).tolerance() == 2e-6
}

test "a tolerance that floats can't keep is refused, and is never the default" {
  finest = Request(ruler(), :left, 0, none).tolerance()
  expect 1e-11 < finest < 1e-10
  expect Request(ruler(), :left, 0, finest / 2.0) fails :tolerance_too_fine(finest)
  expect Request(ruler(), :left, 0, finest).tolerance() == finest
}
