// Works out which side of each outline the region is on. The outlines mustn't cross or touch.

import ../geometry/bounds { Bounds }
import ../geometry/curve { Curve }
import ../geometry/enclosure { area_of, crosses_oddly }
import ../geometry/plane { Point, left_of, point }
import ../geometry/tree { Tree }
import ./course { Course }
import ./input { Side, opposite_of }
import ./request { Request }
import ./thin/marks { Marks }
import ./thin/tips { may_cross_past_offset }

// Returns a side for each of the request's outlines.
pub fn region_sides(marks: Marks, request: Request) -> List<Side> {
  claim result.size == request.outlines.size

  outlines = request.outlines
  is_hole = are_in_region(
    outlines.map(outline => just_outside(request.source[outline.from..outline.to], request)),
    request,
  )
  List.filled_by(outlines.size, at => {
    inside = sure_inside(outlines[at], marks, request)
      else inside_by(area_of(request.source[outlines[at].from..outlines[at].to]))
    if is_hole[at] { opposite_of(inside) } else { inside }
  })
}

// Returns false if going by those sides could give runs that are closed, but wrong.
pub fn has_sure_sides(marks: Marks, request: Request) -> Bool {
  // Such an offset is the outlines themselves, and lies on neither side.
  if request.distance <= 2.0 * request.slack() { return true }

  // Ways that cross by more than the distance can leave a gap or a stray piece at a tip's mouth.
  if may_cross_past_offset(request) and marks.has_parting_tip() { return false }

  not marks.has_loop
    and request.outlines.all(outline => sure_inside(outline, marks, request) is not none)
}

// Returns the side that an outline's inside is on, unless it's thin all over.
fn sure_inside(outline: Course, marks: Marks, request: Request) -> Side? {
  proved require outline.to <= request.source.size

  curves = request.source[outline.from..outline.to]
  if thick_area(curves, request) is some(area) { return inside_by(area) }

  // Where a long tip's ways cross, the area between them can outweigh that of a small body. The
  // body's own area can have either sign, since overlapping tips may take a whole curved edge.
  var body = List<Curve>()
  for index in outline.from..outline.to { body += marks.thick_parts(index, request.source[index]) }
  if thick_area(body, request) is none { return none }

  // The inside changes sides at each crossing, and has changed back by the end of that tip. So it's
  // on the same side all along the body, and any one place there can tell.
  part = try body.first_where(part => is_alone(part.middle(), request))
  on_left = part.middle() + left_of(part.heading_at(part.length / 2.0)) * request.slack()
  ray = Curve.between(just_outside(curves, request), on_left, 0.0)
  if curves.count(curve => crosses_oddly(curve, ray)) % 2 == 1 { :left } else { :right }
}

fn inside_by(area: F64) -> Side {
  if area > 0.0 { :left } else { :right }
}

// Returns true if just one segment comes within rounding of a point.
fn is_alone(at: Point, request: Request) -> Bool {
  reach = 2.0 * request.slack()
  near = request.tree.near(Bounds.at(at), reach)
  near.count(index => request.source[index].distance_to(at) <= reach) == 1
}

// Returns none unless the curves enclose more than thin tips of their length could.
fn thick_area(curves: [Curve], request: Request) -> F64? {
  area = area_of(curves)
  if area.abs() > curves.sum(curve => curve.length) * request.sliver() / 2.0 { area } else { none }
}

// Returns a point that's outside an outline, but too near it for another to pass between them.
fn just_outside(curves: [Curve], request: Request) -> Point {
  proved require not curves.is_empty()

  extremes = curves.map(curve => curve.leftmost())
  (extremes.min_by(at => at.x) else never) - point(request.slack(), 0)
}

// From outside every outline, this hops to each point in turn, and counts the crossings. A ray from
// each would pass through a whole row of holes.
pub fn are_in_region(points: [Point], request: Request) -> List<Bool> {
  claim result.size == points.size

  var answers = List.filled(points.size, false), is_inside = false
  if request.source.is_empty() { return answers }
  var pen = just_outside(request.source, request)

  // A tree lists its items so that most are near the one before.
  for next in Tree(points.map(Bounds.at)).near(Bounds.at(pen), F64.infinity()) {
    hop = Curve.between(pen, points[next], 0.0)
    for index in request.tree.near(Bounds.of(hop), request.slack()) {
      if crosses_oddly(request.source[index], hop) { is_inside = not is_inside }
    }

    answers[next] = is_inside
    pen = points[next]
  }

  answers
}
