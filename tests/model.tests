// A slow, plain account of what an offset has to be, which judges one at sample points.

import math { pi, tau }
import parallels { Offset, Path, Piece, Point, Side, point }
import ./strokes { Stroke, bearing, gap, step, stroke_of, strokes_of }

// The inner ones are at odd places, so that they miss points where a grid's shapes merely touch.
const inner_parts = [0.0013, 0.0871, 0.2113, 0.3571, 0.4903, 0.6311, 0.7687, 0.9041, 0.9983]

const parts: List<F64> = [0.0] + inner_parts[..] + [1.0]

// Where two curves touch, rounding can move their meeting this far along them.
const blur = 1e-5

type Case {
  source: List<Stroke>,
  distance: F64,
  leftward: F64,
  tolerance: F64,  // This is what the caller was promised, whatever the offset says of itself.
  offset: Offset,
  pieces: List<Piece>,
}

// Returns the first rule that the offset breaks. The path can't have repeated points, and has to be
// within about 100 units of the origin.
pub fn broken_rule(
  path: Path,
  side: Side,
  distance: F64,
  tolerance: F64?,
  offset: Offset,
) -> Text? {
  source = strokes_of(path)
  case = Case {
    source,
    distance,
    leftward: if side is :left { 1.0 } else { -1.0 },
    tolerance: tolerance else max(distance / 1e6, finest_tolerance(source, distance)),
    offset,
    pieces: offset.runs.flat_map(run => run.pieces),
  }

  if not (offset.tolerance / case.tolerance).is_near(1, 1e-9) { return "the tolerance is wrong" }
  if not case.keeps_its_distance() { return "a point is too near" }
  if not case.loses_nothing() { return "a point that's far enough is missing" }
  if not case.pieces.all(piece => case.is_beside_its_origin(piece)) { return "an origin is wrong" }
  if not case.pieces.all(piece => case.has_true_shape(piece)) { return "a shape is wrong" }
  if not case.reports_collapses() { return "the collapsed arcs are wrong" }
  if not case.has_no_gaps() { return "a run has a gap" }
  if case.has_a_crossing() { return "two pieces cross" }
  none
}

fn finest_tolerance(source: [Stroke], distance: F64) -> F64 {
  extents = source.map(stroke => max(stroke.start.x.abs(), stroke.start.y.abs()) + stroke.length())
  2048.0 * F64.epsilon() * ((extents.max() else 0.0) + distance)
}

// Checks just that each point is at the distance, for tolerances too coarse for the other rules.
pub fn is_within_tolerance(path: Path, distance: F64, tolerance: F64, offset: Offset) -> Bool {
  source = strokes_of(path)
  offset.runs.flat_map(run => run.pieces).all(piece => parts.all(part => {
    at = stroke_of(piece).at(part)
    source.map(stroke => stroke.gap_to(at)).min() is some(least)
      and least.is_near(distance, tolerance)
  }))
}

fn Case.is_clear(self, at: Point, allowance: F64) -> Bool {
  @source.all(stroke => stroke.gap_to(at) >= @distance - allowance)
}

fn Case.keeps_its_distance(self) -> Bool {
  @pieces.all(piece => parts.all(part => @is_clear(stroke_of(piece).at(part), @tolerance)))
}

// Returns how far the path turns away from the offset at the start of a segment.
fn Case.outward_turn(self, index: Int) -> F64 {
  turn = @source[index].direction(0) - @source[index - 1].direction(1)
  (pi - turn * @leftward).floor_mod(tau) - pi
}

fn Case.is_shrinking(self, stroke: Stroke) -> Bool { stroke.sweep * @leftward > 0.0 }

fn Case.loses_nothing(self) -> Bool {
  var wanted = List<Point>()
  for index, stroke in @source {
    for part in inner_parts {
      if not (@is_shrinking(stroke) and stroke.radius() < @distance + blur) {
        wanted.push(step(stroke.at(part), stroke.direction(part) + @leftward * pi / 2.0, @distance))
      }

      // The examples cover paths that double back, where the turn's sign isn't enough to go by.
      if index > 0 and blur / @distance < @outward_turn(index) < pi - 1e-9 {
        swing = pi / 2.0 + @outward_turn(index) * part
        wanted.push(step(stroke.start, stroke.direction(0) + @leftward * swing, @distance))
      }
    }
  }

  // A wanted point is at exactly the distance from its own segment, but for rounding.
  size = @distance + (@source.map(stroke => stroke.end.length() + stroke.radius()).max() else 0.0)
  wanted.all(at => {
    not @is_clear(at, size * 2e-15) or @pieces.any(piece => stroke_of(piece).gap_to(at) <= blur)
  })
}

fn Case.is_beside_its_origin(self, piece: Piece) -> Bool {
  parts.all(part => {
    at = stroke_of(piece).at(part)
    match piece.origin {
      :segment(index) => @source[index].gap_to(at).is_near(@distance, @tolerance)
        and @source[index].leftness(at).is_near(@leftward * @distance, @tolerance)
      :corner(index) => gap(at, @source[index].start).is_near(@distance, @tolerance)
        and (@outward_turn(index) > 0.0 or @outward_turn(index) < 1e-9 - pi)
        and stroke_of(piece).sweep * @leftward <= 0.0
    }
  })
}

fn Case.has_true_shape(self, piece: Piece) -> Bool {
  (turn, chord) = match piece.origin {
    :segment(index) => (@source[index].sweep.sign(), @source[index].end - @source[index].start)
    :corner(_) => (-@leftward, point(0, 0))
  }

  :arc(arc) = piece.shape
    else return gap(piece.start, piece.end) <= @tolerance
      or (turn == 0.0 and chord.dot(piece.end - piece.start) > 0.0)

  // A machine that goes by the ends and the center mustn't cut a turn too many.
  cut = ((bearing(arc.center, piece.end) - bearing(arc.center, piece.start)) * turn).floor_mod(tau)
  arc.sweep.sign() == turn
    and cut < arc.sweep.abs() + pi
    and arc.radius * arc.sweep.abs() > @tolerance / 2.0
    and arc.radius.is_near(gap(arc.center, piece.start), @tolerance)
}

fn Case.reports_collapses(self) -> Bool {
  for index, stroke in @source {
    is_reported = @offset.collapsed.has(index)
    if is_reported and @pieces.any(piece => piece.origin == :segment(index)) { return false }

    radius_left = if @is_shrinking(stroke) { stroke.radius() - @distance } else { F64.infinity() }
    if (is_reported and radius_left > 1e-11) or (not is_reported and radius_left <= 0.0) {
      return false
    }
  }

  true
}

fn Case.has_no_gaps(self) -> Bool {
  for run in @offset.runs {
    var pen = if run.is_closed { run.pieces[run.pieces.size - 1].end } else { run.pieces[0].start }
    for piece in run.pieces {
      stroke = stroke_of(piece)
      if piece.start != pen or gap(stroke.at(1), piece.end) > @tolerance { return false }
      if gap(piece.point_at(0.3), stroke.at(0.3)) > 1e-9 { return false }
      pen = piece.end
    }
  }

  true
}

fn Case.has_a_crossing(self) -> Bool {
  strokes = @pieces.map(stroke_of)
  strokes.any(a => strokes.any(b => crosses(a, b, @tolerance)))
}

fn crosses(a: Stroke, b: Stroke, tolerance: F64) -> Bool {
  for index in 1..parts.size {
    var low = parts[index - 1], high = parts[index]
    (before, after) = (b.leftness(a.at(low)), b.leftness(a.at(high)))
    if not (before * after < 0.0 and min(before.abs(), after.abs()) > tolerance) { continue }

    for _ in 0..30 {
      middle = (low + high) / 2.0
      if b.leftness(a.at(middle)) * before > 0.0 { low = middle } else { high = middle }
    }

    at = a.at(low)
    if b.gap_to(at) < 1e-6 and min(gap(at, b.start), gap(at, b.end)) > blur { return true }
  }

  false
}

// Returns the least distance from the end of an open run to the start of one.
pub fn narrowest_break(offset: Offset) -> F64 {
  open = offset.runs.filter(run => not run.is_closed)
  ends = open.map(run => run.pieces[run.pieces.size - 1].end)
  ends.flat_map(end => open.map(run => gap(end, run.pieces[0].start))).min() else F64.infinity()
}
