// A slow, plain account of what an offset has to be, which judges one at sample points.

import math { pi, tau }
import parallels { Arc, Offset, Path, Piece, Point, Shape, Side, point }
import ./partings { ThinTip, thin_tips }
import ./paths { moved }
import ./strokes { Stroke, bearing, gap, step, stroke_of, strokes_of }

// The inner ones are at odd places, so that they miss points where a grid's shapes merely touch.
pub const inner_parts = [0.0013, 0.0871, 0.2113, 0.3571, 0.4903, 0.6311, 0.7687, 0.9041, 0.9983]

pub const parts: List<F64> = [0.0] + inner_parts[..] + [1.0]

// The strokes and the pieces are measured from the path's start, which keeps the model precise in
// map coordinates.
type Case {
  source: List<Stroke>,
  kept: List<Stroke?>,  // The same, without the segments that only repeat a point.
  tips: List<ThinTip>,
  distance: F64,
  leftward: F64,
  tolerance: F64,  // This is what the caller was promised, whatever the offset says of itself.
  own_rounding: F64,  // How far off the model's arithmetic can be.
  rounding: F64,  // The most that one of the caller's coordinates can be rounded by.
  blur: F64,  // Where two curves touch, rounding can move their meeting this far along them.
  offset: Offset,
  pieces: List<Piece>,
  opposite: List<Piece>,  // Those of the offset on the other side.
}

// Returns the first rule that the offset breaks. The path has to be within about 100 units of the
// place where it starts.
pub fn broken_rule(
  path: Path,
  side: Side,
  distance: F64,
  tolerance: F64?,
  offset: Offset,
  opposite: Offset,
) -> Text? {
  source = strokes_of(moved(path, at => at - path.start))
  rounding = F64.epsilon() * path.start.length()
  promised = promised_tolerance(strokes_of(path), distance, tolerance)
  kept = without_repeats(source, promised / 8.0)
  case = Case {
    source,
    kept,
    tips: thin_tips(kept, promised / 8.0),
    distance,
    leftward: if side is :left { 1.0 } else { -1.0 },
    tolerance: promised,
    own_rounding: 2e-15 * (distance + (source.map(stroke => stroke.extent()).max() else 0.0)),
    rounding,
    blur: 1e-5 + 32.0 * (rounding * distance).sqrt(),
    offset,
    pieces: offset.runs.flat_map(run => run.pieces).map(piece => slid(piece, -path.start)),
    opposite: opposite.runs.flat_map(run => run.pieces).map(piece => slid(piece, -path.start)),
  }

  if not (offset.tolerance / case.tolerance).is_near(1, 1e-9) { return "the tolerance is wrong" }
  if not case.keeps_its_distance() { return "a point is too near, or too far" }
  if not case.loses_nothing() { return "a point that's far enough is missing" }
  if not case.pieces.all(piece => case.is_beside_its_origin(piece)) { return "an origin is wrong" }
  if not case.pieces.all(piece => case.has_true_shape(piece)) { return "a shape is wrong" }
  if not case.reports_collapses() { return "the collapsed arcs are wrong" }
  if not case.has_no_gaps() { return "a run has a gap" }
  if not case.pieces.all(piece => case.reads_alike(piece)) { return "a piece contradicts itself" }
  if case.has_a_crossing() { return "two pieces cross" }
  none
}

pub fn promised_tolerance(source: [Stroke], distance: F64, given: F64?) -> F64 {
  given else max(distance / 1e6, finest_tolerance(source, distance))
}

fn finest_tolerance(source: [Stroke], distance: F64) -> F64 {
  extents = source.map(stroke => max(stroke.start.x.abs(), stroke.start.y.abs()) + stroke.length())
  2048.0 * F64.epsilon() * ((extents.max() else 0.0) + distance)
}

pub fn slid(piece: Piece, by: Point) -> Piece {
  shape = match piece.shape {
    :line => Shape.line
    :arc(arc) => Shape.arc(Arc { ..arc, center: arc.center + by })
  }

  Piece { ..piece, start: piece.start + by, end: piece.end + by, shape }
}

fn without_repeats(source: [Stroke], reach: F64) -> List<Stroke?> {
  var kept = List<Stroke?>(), pen = source.first()?.start else point(0, 0)
  for stroke in source {
    if stroke.farthest_from(pen) <= reach {
      kept.push(none)
      continue
    }

    // A line stretches back to the last point that was kept, and an arc slides back to it.
    next = if stroke.sweep == 0.0 {
      Stroke { ..stroke, start: pen }
    } else {
      stroke.slid(pen - stroke.start)
    }

    kept.push(next)
    pen = next.end
  }

  kept
}

fn Case.keeps_its_distance(self) -> Bool {
  @pieces.all(piece => parts.all(part => {
    at = stroke_of(piece).at(part)
    @source.map(stroke => stroke.gap_to(at)).min() is some(least)
      and least.is_near(@distance, @tolerance)
  }))
}

// Returns the two segments that meet at the start of one, if that's a corner.
fn Case.corner(self, index: Int) -> (Stroke, Stroke)? {
  before = try @kept[try @kept[..index].find_last_where(stroke => stroke is not none)]
  (before, try @kept[index])
}

// Returns how far the path turns away from the offset at the start of a segment, if that's a
// corner. A thin tip turns toward its inner side, however it's drawn. If its ways never part, a
// false loop turns it the other way around.
fn Case.outward_turn(self, index: Int) -> F64? {
  (before, after) = try @corner(index)
  turn = (pi - (after.direction(0) - before.direction(1)) * @leftward).floor_mod(tau) - pi
  if @tip_at(index)?.inward is some(inward) {
    return if inward == @leftward { -turn.abs() } else { turn.floor_mod(tau) }
  }

  if @false_loop(index) is none { turn } else { turn - tau * turn.sign() }
}

fn Case.tip_at(self, index: Int) -> ThinTip? { @tips.first_where(tip => tip.corner == F64(index)) }

// Returns true if the offset may be inside a thin stretch, at this place on the path.
fn Case.is_inside_tip(self, place: F64) -> Bool {
  @tips.any(tip => tip.from <= place <= tip.to and tip.inward != -@leftward)
}

// Returns the length of the loop at a tip, if it's too thin and too short to have been meant.
fn Case.false_loop(self, index: Int) -> F64? {
  (before, after) = try @corner(index)
  turn = after.direction(0) - before.direction(1)
  bend = before.sweep / before.length() + after.sweep / after.length()

  // Seen from the tip, the two are  x sin(turn) - bend x² / 2  apart.
  length = 2.0 * turn.sin() / bend
  width = turn.sin() * length / 2.0 - bend * length * length / 8.0
  is_short = 0.0 < length < min(before.length(), after.length()) / 4.0
  if turn.cos() < 0.0 and is_short and width.abs() <= @tolerance / 8.0 { length } else { none }
}

// Returns how much of the segments at a corner gives no offset, for lying inside a false loop's
// tip.
fn Case.lost_to_loop(self, index: Int) -> F64 {
  length = @false_loop(index) else return 0.0
  if @outward_turn(index) is some(turn) and turn < 0.0 { 2.0 * length } else { 0.0 }
}

fn Case.doubles_back(self, turn: F64) -> Bool { turn.abs().is_near(pi, 1e-9 + 64.0 * @rounding) }

fn Case.is_shrinking(self, stroke: Stroke) -> Bool { stroke.sweep * @leftward > 0.0 }

fn Case.loses_nothing(self) -> Bool {
  for index, segment in @kept {
    stroke = segment else continue
    radius_left = stroke.radius() - stroke.sweep.sign() * @leftward * @distance
    length = stroke.length() - stroke.sweep * @leftward * @distance
    if not (@is_shrinking(stroke) and radius_left < @blur) {
      next = @kept[index + 1..].find_where(later => later is not none)
      head = @lost_to_loop(index) / stroke.length()
      tail = (next.map(skipped => @lost_to_loop(index + 1 + skipped)) else 0.0) / stroke.length()
      is_kept = @keeps_what_is_clear(length * (1.0 - head - tail), part => {
        along = head + part * (1.0 - head - tail)
        at = step(stroke.at(along), stroke.direction(along) + @leftward * pi / 2.0, @distance)
        (at, F64(index) + along)
      })

      if not is_kept { return false }
    }

    // The examples cover paths that double back, where the turn's sign isn't enough to go by.
    if @outward_turn(index) is some(turn) and @blur / @distance < turn and not @doubles_back(turn) {
      is_kept = @keeps_what_is_clear(turn * @distance, part => {
        angle = stroke.direction(0) + @leftward * (pi / 2.0 + turn * part)
        (step(stroke.start, angle, @distance), F64(index))
      })

      if not is_kept { return false }
    }
  }

  true
}

// `place` gives the points of a shifted segment or a bridge, from 0 to 1, each with the place on
// the path that it comes from.
fn Case.keeps_what_is_clear(self, length: F64, place: fn(F64) -> (Point, F64)) -> Bool {
  inner_parts.all(part => {
    (at, source) = place(part)
    if not @is_clear(at) or @is_on(@pieces, at) { return true }

    // Inside a thin stretch a point is either between the two ways, or else the outer side's.
    if @is_inside_tip(source) and (@distance < @tolerance / 8.0 or @is_on(@opposite, at)) {
      return true
    }

    // A run that's no longer than half the tolerance may go. A thin stretch can end one.
    stride = @tolerance / 32.0 / length
    @tolerance > @blur and not [stride, -stride].any(way => {
      List.filled_by(18, count => part + way * F64(count)).all(next => {
        (there, its_source) = place(next)
        is_cut = @is_inside_tip(its_source) and not @is_inside_tip(source)
        0.0 <= next <= 1.0 and @is_clear(there) and not is_cut
      })
    })
  })
}

fn Case.is_on(self, pieces: [Piece], at: Point) -> Bool {
  pieces.any(piece => stroke_of(piece).gap_to(at) <= max(@blur, @tolerance / 2.0))
}

// A point of the offset is at exactly the distance from its own segment, but for rounding.
fn Case.is_clear(self, at: Point) -> Bool {
  @kept.all(
    segment => segment is not some(stroke) or stroke.gap_to(at) >= @distance - @own_rounding
  )
}

fn Case.is_beside_its_origin(self, piece: Piece) -> Bool {
  parts.all(part => {
    at = stroke_of(piece).at(part)
    match piece.origin {
      :segment(index) => @source[index].gap_to(at).is_near(@distance, @tolerance)
        and @kept[index] is some(stroke)
        and stroke.leftness(at).is_near(@leftward * @distance, @tolerance)
      :corner(index) => gap(at, @source[index].start).is_near(@distance, @tolerance)
        and @outward_turn(index) is some(turn)
        and (turn > 0.0
          or @doubles_back(turn)
          or (@tip_at(index) is some(tip) and tip.inward is none))
        and stroke_of(piece).sweep * @leftward <= 0.0
    }
  })
}

fn Case.has_true_shape(self, piece: Piece) -> Bool {
  (turn, chord) = match piece.origin {
    :segment(index) => {
      stroke = @kept[index] else return false
      (stroke.sweep.sign(), stroke.end - stroke.start)
    }
    :corner(_) => (-@leftward, point(0, 0))
  }

  :arc(arc) = piece.shape
    else return gap(piece.start, piece.end) <= @tolerance
      or (turn == 0.0 and chord.dot(piece.end - piece.start) > 0.0)

  // A machine that goes by the ends and the center mustn't cut a turn too many.
  cut = ((bearing(arc.center, piece.end) - bearing(arc.center, piece.start)) * turn).floor_mod(tau)
  arc.sweep.sign() == turn
    and cut < arc.sweep.abs() + pi
    and arc.radius * arc.sweep.abs() > @tolerance / 2.0
    and arc.radius.is_near(gap(arc.center, piece.start), @tolerance + 1e-15 * arc.radius)
}

fn Case.reports_collapses(self) -> Bool {
  for index, stroke in @source {
    is_reported = @offset.collapsed.has(index)
    if is_reported and @pieces.any(piece => piece.origin == :segment(index)) { return false }

    radius_left = if @is_shrinking(stroke) { stroke.radius() - @distance } else { F64.infinity() }
    if (is_reported and radius_left > 1e-11 + 64.0 * @rounding)
        or (not is_reported and radius_left <= 0.0) {
      return false
    }
  }

  true
}

fn Case.has_no_gaps(self) -> Bool {
  for run in @offset.runs {
    var pen = if run.is_closed { run.pieces[run.pieces.size - 1].end } else { run.pieces[0].start }
    for piece in run.pieces {
      if piece.start != pen { return false }
      pen = piece.end
    }
  }

  true
}

// However a caller follows a piece, they have to get to the same places.
fn Case.reads_alike(self, piece: Piece) -> Bool {
  stroke = stroke_of(piece)
  allowance = if stroke.is_flat() { @tolerance / 4.0 } else { 1e-9 }
  gap(stroke.at(1), piece.end) <= @tolerance
    and parts.all(part => gap(piece.point_at(part), stroke.at(part)) <= allowance)
}

fn Case.has_a_crossing(self) -> Bool {
  strokes = @pieces.map(stroke_of)
  strokes.any(a => strokes.any(b => crosses(a, b, @tolerance, @blur)))
}

pub fn crosses(a: Stroke, b: Stroke, tolerance: F64, blur: F64) -> Bool {
  for index in 1..parts.size {
    var low = parts[index - 1], high = parts[index]
    (before, after) = (b.leftness(a.at(low)), b.leftness(a.at(high)))
    if not (before * after < 0.0 and min(before.abs(), after.abs()) > tolerance) { continue }

    for _ in 0..30 {
      middle = (low + high) / 2.0
      if b.leftness(a.at(middle)) * before > 0.0 { low = middle } else { high = middle }
    }

    at = a.at(low)
    if b.gap_to(at) < 1e-6 and min(gap(at, b.start), gap(at, b.end)) > blur { return true }
  }

  false
}

// Returns the least distance from the end of an open run to the start of one.
pub fn narrowest_break(offset: Offset) -> F64 {
  open = offset.runs.filter(run => not run.is_closed)
  ends = open.map(run => run.pieces[run.pieces.size - 1].end)
  ends.flat_map(end => open.map(run => gap(end, run.pieces[0].start))).min() else F64.infinity()
}
