// Works out which side of each outline the region is on. The outlines mustn't cross or touch.

import ../geometry/bounds { Bounds }
import ../geometry/curve { Curve }
import ../geometry/enclosure { area_of, crosses_oddly }
import ../geometry/plane { Point, point }
import ../geometry/tree { Tree }
import ./course { Course }
import ./request { Request, Side }
import ./thin { Thin }

// Returns a side for each of the request's outlines.
pub fn region_sides(thin: Thin, request: Request) -> List<Side> {
  var rings = copy request.rings
  rings.dedup()

  is_hole = are_in_region(rings.map(ring => just_outside(ring, request)), request)
  List.filled_by(rings.size, at => {
    if is_counterclockwise(rings[at], thin, request) != is_hole[at] {
      Side.left
    } else {
      Side.right
    }
  })
}

fn is_counterclockwise(ring: Course, thin: Thin, request: Request) -> Bool {
  proved require ring.to <= request.source.size

  curves = request.source[ring.from..ring.to]
  whole = area_of(curves)
  if whole.abs() > curves.sum(curve => curve.length) * request.sliver() { return whole > 0.0 }

  // Where a long tip's ways cross, the area between them can outweigh that of a small body.
  var body = List<Curve>()
  for index in ring.from..ring.to { body += thin.thick_parts(index, request.source[index]) }
  area = area_of(body)
  area > 0.0 or (area == 0.0 and whole > 0.0)
}

// Returns a point that's outside an outline, but too near it for another to pass between them.
fn just_outside(ring: Course, request: Request) -> Point {
  proved require ring.to <= request.source.size

  extremes = request.source[ring.from..ring.to].map(curve => curve.leftmost())
  (extremes.min_by(at => at.x) else never) - point(request.slack, 0)
}

// The leftmost point is outside every outline. From there this hops to each point in turn, and
// counts the crossings. A ray from each would pass through a whole row of holes.
fn are_in_region(points: [Point], request: Request) -> List<Bool> {
  claim result.size == points.size

  var pen = points.min_by(at => at.x) else return []
  var answers = List.filled(points.size, false), is_inside = false

  // A tree lists its items so that most are near the one before.
  for next in Tree(points.map(Bounds.at)).near(Bounds.at(pen), F64.infinity()) {
    hop = Curve.between(pen, points[next], 0.0)
    for index in request.tree.near(Bounds.of(hop), request.slack) {
      if crosses_oddly(request.source[index], hop) { is_inside = not is_inside }
    }

    answers[next] = is_inside
    pen = points[next]
  }

  answers
}
