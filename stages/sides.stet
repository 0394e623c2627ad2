// Works out which side of each outline the region is on. The outlines mustn't cross or touch.

import ../geometry/bounds { Bounds }
import ../geometry/curve { Curve }
import ../geometry/enclosure { area_of, crosses_oddly }
import ../geometry/plane { Point, point }
import ../geometry/tree { Tree }
import ./course { Course }
import ./request { Request, Side }
import ./thin { Thin }

// Returns a side for each of the request's outlines.
pub fn region_sides(thin: Thin, request: Request) -> List<Side> {
  claim result.size == request.outlines.size

  rings = request.outlines
  is_hole = are_in_region(
    rings.map(ring => just_outside(request.source[ring.from..ring.to], request)),
    request,
  )
  List.filled_by(rings.size, at => {
    area =
      sure_area(rings[at], thin, request) else area_of(request.source[rings[at].from..rings[at].to])
    if (area > 0.0) != is_hole[at] { Side.left } else { Side.right }
  })
}

// Returns false if going by those sides could give runs that are closed, but wrong.
pub fn has_sure_sides(thin: Thin, request: Request) -> Bool {
  // Such an offset is the outlines themselves, and lies on neither side.
  if request.distance <= 2.0 * request.slack { return true }

  // Ways that cross by more than the distance would cut each other's offsets.
  if not thin.is_empty() and request.sliver() / 2.0 <= request.distance <= request.sliver() {
    return false
  }

  not thin.has_loop and request.outlines.all(ring => sure_area(ring, thin, request) is not none)
}

// Returns an area whose sign tells which way an outline goes.
fn sure_area(ring: Course, thin: Thin, request: Request) -> F64? {
  proved require ring.to <= request.source.size

  if thick_area(request.source[ring.from..ring.to], request) is some(area) { return area }

  // Where a long tip's ways cross, the area between them can outweigh that of a small body.
  var body = List<Curve>()
  for index in ring.from..ring.to { body += thin.thick_parts(index, request.source[index]) }
  thick_area(body, request)
}

// Returns none unless the curves enclose more than thin tips of their length could.
fn thick_area(curves: [Curve], request: Request) -> F64? {
  area = area_of(curves)
  if area.abs() > curves.sum(curve => curve.length) * request.sliver() / 2.0 { area } else { none }
}

// Returns a point that's outside an outline, but too near it for another to pass between them.
fn just_outside(curves: [Curve], request: Request) -> Point {
  proved require not curves.is_empty()

  extremes = curves.map(curve => curve.leftmost())
  (extremes.min_by(at => at.x) else never) - point(request.slack, 0)
}

// From outside every outline, this hops to each point in turn, and counts the crossings. A ray from
// each would pass through a whole row of holes.
pub fn are_in_region(points: [Point], request: Request) -> List<Bool> {
  claim result.size == points.size

  var answers = List.filled(points.size, false), is_inside = false
  if request.source.is_empty() { return answers }
  var pen = just_outside(request.source, request)

  // A tree lists its items so that most are near the one before.
  for next in Tree(points.map(Bounds.at)).near(Bounds.at(pen), F64.infinity()) {
    hop = Curve.between(pen, points[next], 0.0)
    for index in request.tree.near(Bounds.of(hop), request.slack) {
      if crosses_oddly(request.source[index], hop) { is_inside = not is_inside }
    }

    answers[next] = is_inside
    pen = points[next]
  }

  answers
}
