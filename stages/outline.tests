import math { tau }
import ../geometry/plane { point }
import ../tests/drawing { lines }
import ./input { Segment }

// A sliver is 0.001.
fn outline_of(segments: [Segment]) -> List<Edge> {
  curves = closed_curves_of(Path { start: point(0, 0), segments })
  edges_of(curves, Precision { tolerance: 0.008, slack: 1e-12 })
}

fn is_sealed(edges: [Edge]) -> Bool {
  edges.map(edge => edge.curve.end) == (edges[1..] + edges[..1]).map(edge => edge.curve.start)
}

test "a line closes an outline that doesn't end at its start" {
  edges = outline_of(lines([(4, 0), (4, 4)]))
  expect edges.map(edge => edge.segment) == [0, 1, 2] and is_sealed(edges)
}

test "points that repeat across the start give no edges" {
  edges = outline_of(lines([(0.0003, 0), (4, 0), (4, 4), (0, 0.0003), (-0.0003, 0)]))
  expect edges.map(edge => edge.segment) == [1, 2, 3] and is_sealed(edges)
  expect edges[0].repeats.size == 3
}

test "a full circle is one edge" {
  edges = outline_of([:arc_around(point(3, 4), each(tau, -tau))])
  expect edges.size == 1 and is_sealed(edges)
}

test "arcs that nearly close are made to, without straying from where they were drawn" {
  edges = outline_of(
    each(
      [Segment.arc_around(point(0, 5), 6.283)][..],
      [Segment.arc_to(point(9, 0), 1), Segment.arc_to(point(0, 0.0009), 2)][..],
      [Segment.arc_to(point(0.1, 0), 6.27), Segment.arc_to(point(0, 0.0009), -6.26)][..],
    )
  )

  expect is_sealed(edges)
  expect edges.all(edge => edge.drawn.distance_to(edge.curve.middle()) <= 0.001)
}

test "an outline of nothing but short segments is closed too" {
  count = each(100..120)
  edges = outline_of(lines(List.filled_by(count, at => {
    angle = tau * F64(at) / F64(count)
    (0.01 * angle.sin(), 0.01 - 0.01 * angle.cos())
  })))

  expect is_sealed(edges) and edges.all(edge => edge.curve.length > 0.001)
}

test "an outline that stays within a sliver of its start has no edges" {
  expect outline_of([]).is_empty()
    and outline_of(lines([(0.0009, 0), (-0.0009, 0.0001)])).is_empty()
  expect outline_of([:arc_around(point(0, 0.0004), tau)]).is_empty()
}
