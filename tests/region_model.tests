// A slow, plain account of what a grown or shrunk region has to be.

import math { pi, tau }
import parallels { Path, Piece, Point, RegionOffset, Resize, SegmentId }
import ./drawing { without_outline }
import ./model { crosses, inner_parts, parts, promised_tolerance, slid }
import ./paths { moved }
import ./strokes { Stroke, bearing, gap, step, stroke_of, strokes_of }

// As in the model of a path, everything is measured from the first start.
type Case {
  outlines: List<List<Stroke>>,
  source: List<Stroke>,
  is_grown: Bool,
  distance: F64,
  tolerance: F64,
  rounding: F64,  // How far off the model's arithmetic, or a coordinate, can be.
  blur: F64,
  pieces: List<(Int, Piece)>,
  strokes: List<Stroke>,  // There's one for each piece.
  collapsed: List<SegmentId>,
}

pub fn closed_strokes_of(path: Path) -> List<Stroke> {
  strokes_of(Path { ..path, segments: path.segments + [:line_to(path.start)] })
}

// Returns the first rule that the offset breaks.
pub fn broken_region_rule(
  paths: [Path],
  resize: Resize,
  distance: F64,
  tolerance: F64?,
  offset: RegionOffset,
) -> Text? {
  base = paths[0].start
  outlines = paths.map(path => closed_strokes_of(moved(path, at => at - base)))
  source = outlines.flat_map(strokes => strokes)
  pieces = offset.runs
    .flat_map(run => run.pieces)
    .map(piece => (piece.outline, slid(without_outline(piece), -base)))
  extent = distance + (source.map(stroke => stroke.extent()).max() else 0.0)
  case = Case {
    outlines,
    source,
    is_grown: resize is :grow,
    distance,
    tolerance: promised_tolerance(paths.flat_map(closed_strokes_of), distance, tolerance),
    rounding: 2e-15 * extent,
    blur: 1e-5 + 32.0 * (F64.epsilon() * base.length() * distance).sqrt(),
    strokes: pieces.map(((_, piece)) => stroke_of(piece)),
    pieces,
    collapsed: offset.collapsed,
  }

  if not (offset.tolerance / case.tolerance).is_near(1, 1e-9) { return "the tolerance is wrong" }
  if not case.keeps_its_distance() { return "a point is too near, too far or on the wrong side" }
  if not case.encloses_the_new_region() { return "the runs go around the wrong points" }
  if not case.loses_nothing() { return "a point that's far enough is missing" }
  if not case.pieces.all(((outline, piece)) => case.fits_origin(outline, piece)) {
    return "an origin or a shape is wrong"
  }

  if not case.reports_collapses() { return "the collapsed arcs are wrong" }
  if case.has_a_crossing() { return "two pieces cross" }
  none
}

// Returns how many times the strokes go counterclockwise around a point.
fn winding(strokes: [Stroke], at: Point) -> F64 {
  angle = strokes.sum(stroke => {
    across =
      (stroke.start - at).cross(stroke.end - at).atan2((stroke.start - at).dot(stroke.end - at))
    if not (stroke.sweep != 0.0 and stroke.leftness(at) * stroke.sweep > 0.0) { return across }

    // From inside its circle, an arc takes up from half its sweep to half a turn more.
    likely = (stroke.sweep + pi.copysign(stroke.sweep)) / 2.0
    across + tau * ((likely - across) / tau).round()
  })

  (angle / tau).round()
}

fn Case.is_in_region(self, at: Point) -> Bool { winding(@source, at).floor_mod(2) == 1.0 }

fn Case.gap_to(self, at: Point) -> F64 {
  var least = F64.infinity()
  for stroke in @source { least = min(least, stroke.gap_to(at)) }
  least
}

// Returns how far a point is from the outlines on the side that was asked for.
fn Case.clearance(self, at: Point) -> F64 {
  if @is_in_region(at) == @is_grown { -@gap_to(at) } else { @gap_to(at) }
}

// There a side may not be the one that it seems.
fn Case.is_in_thin_tip(self, at: Point) -> Bool {
  @source.count(stroke => stroke.gap_to(at) <= @tolerance) > 1
}

fn Case.keeps_its_distance(self) -> Bool {
  @strokes.all(stroke => {
    parts.all(part => @gap_to(stroke.at(part)).is_near(@distance, @tolerance))
      and @clearance(stroke.at(0.4903)).is_near(@distance, @tolerance)
  })
}

// Returns a point that's `reach` to a stroke's left if `which` is 1, to its right if that's -1, or
// from its start if that's 0.
fn around(stroke: Stroke, which: Int, reach: F64, part: F64) -> Point {
  if which == 0 { return step(stroke.start, tau * part, reach) }
  step(stroke.at(part), stroke.direction(part) + F64(which) * pi / 2.0, reach)
}

// The runs go once around each point of the new region, and not around any other. That settles
// their direction, and that none is missing or there twice.
fn Case.encloses_the_new_region(self) -> Bool {
  @source.all(stroke => [-1, 0, 1].all(which => [0.0871, 0.3571, 0.6311, 0.9041].all(part => {
    [-1.5, 1.5].all(miss => {
      at = around(stroke, which, @distance + miss * @tolerance, part)
      if @gap_to(at).is_near(@distance, @tolerance) { return true }
      is_within = (@clearance(at) < @distance) == @is_grown
      @gap_to(at) <= @tolerance or winding(@strokes, at) == if is_within { 1.0 } else { 0.0 }
    })
  })))
}

// This is for passages with no room to spare, which enclose nothing.
fn Case.loses_nothing(self) -> Bool {
  @source.all(stroke => [-1, 1].all(which => {
    length = stroke.length() - stroke.sweep * F64(which) * @distance
    stride = max(@blur, @tolerance) / length
    inner_parts.all(part => {
      at = around(stroke, which, @distance, part)
      is_clear = 0.0 < stride < min(part, 1.0 - part) and [0.0, -stride, stride].all(aside => {
        @gap_to(around(stroke, which, @distance, part + aside)) >= @distance - @rounding
      })

      not is_clear
        or @strokes.any(kept => kept.gap_to(at) <= max(@blur, @tolerance))
        or @clearance(at) < 0.0
        or (@distance < @tolerance / 16.0 and @is_in_thin_tip(at))
    })
  }))
}

fn Case.fits_origin(self, outline: Int, piece: Piece) -> Bool {
  stroke = stroke_of(piece)
  if stroke.length() <= 2.0 * @tolerance and piece.shape is :line {
    return @is_beside(outline, piece)
  }

  turn = stroke.sweep.sign()
  is_alike = match piece.origin {
    :segment(index) => (@outlines[outline][index].sweep == 0.0) == (turn == 0.0)
    :corner(_) => turn == if @is_grown { 1.0 } else { -1.0 }
  }

  // A machine that goes by the ends and the center mustn't cut a turn too many.
  cut = (bearing(stroke.center, piece.end) - bearing(stroke.center, piece.start)) * turn
  is_alike
    and @is_beside(outline, piece)
    and cut.floor_mod(tau) < stroke.sweep.abs() + pi
    and gap(piece.point_at(1), piece.end) <= @tolerance
}

fn Case.is_beside(self, outline: Int, piece: Piece) -> Bool {
  parts.all(part => {
    at = stroke_of(piece).at(part)
    reach = match piece.origin {
      :segment(index) => @outlines[outline][index].gap_to(at)
      :corner(index) => gap(@outlines[outline][index].start, at)
    }

    reach.is_near(@distance, @tolerance)
  })
}

fn Case.reports_collapses(self) -> Bool {
  var wanted = List<SegmentId>()
  for outline, strokes in @outlines {
    for segment, stroke in strokes {
      id = SegmentId { outline, segment }
      if @collapses(stroke) else @collapsed.has(id) { wanted.push(id) }
    }
  }

  @collapsed == wanted
}

// Returns none if it's too close to call.
fn Case.collapses(self, stroke: Stroke) -> Bool? {
  if stroke.sweep == 0.0 or stroke.radius() > @distance + @tolerance { return false }
  if stroke.radius() > @distance { return none }

  middle = stroke.at(0.5)
  if @is_in_thin_tip(middle) { return none }
  @is_in_region(step(middle, bearing(middle, stroke.center), @tolerance / 2.0)) != @is_grown
}

fn Case.has_a_crossing(self) -> Bool {
  @strokes.any(a => @strokes.any(b => crosses(a, b, @tolerance, @blur)))
}

// Returns the points of one stroke where it comes nearest to another.
pub fn approaches(one: Stroke, other: Stroke) -> List<Point> {
  gaps = List.filled_by(65, at => other.gap_to(one.at(F64(at) / 64.0)))
  var found = List<Point>()
  for at, least in gaps {
    (before, after) = (max(at - 1, 0), min(at + 1, 64))
    if least > min(gaps[before], gaps[after]) or least > 0.1 + one.length() / 64.0 { continue }

    var low = F64(before) / 64.0, high = F64(after) / 64.0
    for _ in 0..80 {
      third = (high - low) / 3.0
      is_early = other.gap_to(one.at(low + third)) < other.gap_to(one.at(high - third))
      if is_early { high -= third } else { low += third }
    }

    found.push(one.at(low))
  }

  found
}

// An outline with a very sharp corner is only compared with the others.
pub fn surely_touch(paths: [Path]) -> Bool {
  outlines = paths.map(path => closed_strokes_of(path).filter(stroke => stroke.length() > 1e-9))
  for outline, strokes in outlines {
    for at, one in strokes {
      for other in outlines[..outline].flat_map(earlier => earlier) {
        if touches(one, other, []) { return true }
      }

      if is_sharp(strokes) { continue }
      for before, other in strokes[..at] {
        var corners = List<Point>()
        if before == at - 1 { corners.push(one.start) }
        if before == 0 and at == strokes.size - 1 { corners.push(one.end) }
        if touches(one, other, corners) { return true }
      }
    }
  }

  false
}

fn touches(one: Stroke, other: Stroke, corners: [Point]) -> Bool {
  approaches(one, other)
    .any(at => other.gap_to(at) < 1e-14 and corners.all(corner => gap(at, corner) > 1e-3))
}

fn is_sharp(strokes: [Stroke]) -> Bool {
  List
    .filled_by(
      strokes.size,
      at => strokes[(at + 1) % strokes.size].direction(0) - strokes[at].direction(1),
    )
    .any(turn => turn.cos() < -0.9999)
}
