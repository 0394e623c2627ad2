// The ways to draw a path that the scripts in test/ share with the tests. A script can't import a
// .tests file.

import parallels { Path, Point, Segment, point }

pub fn through(points: [Point]) -> Path {
  Path { start: points[0], segments: points[1..].map(end => Segment.line_to(end)) }
}

// Returns the points of a track that stands still, from its fix number `from` up to `to`.
pub fn stop_at(center: Point, jitter: F64, from: Int, to: Int) -> List<Point> {
  List.filled_by(to - from, at => {
    k = from + at
    center + point(F64(k * k).sin(), F64(2 * k * k + k).sin()) * jitter
  })
}
