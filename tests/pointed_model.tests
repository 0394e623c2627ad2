// A slow, plain account of how an offset with pointed corners has to differ from the round one,
// which the other models judge.

import math { pi, tau }
import parallels { Path, Piece, Point }
import ./model { crosses, parts, slid }
import ./paths { moved }
import ./strokes { Stroke, gap, step, stroke_of, strokes_of }

// Each piece comes with its outline's number, which is 0 for a path.
pub type Runs = List<List<(Int, Piece)>>

// As in the other models, everything is measured from the first start.
type Case {
  outlines: List<List<Stroke>>,
  distance: F64,
  tolerance: F64,
  rounding: F64,  // How far off the model's arithmetic, or a coordinate, can be.
}

// A piece that a corner has in the round offset.
data Corner {
  arc: Stroke,
  turn: F64?,           // How far the source turns there, unless merging points may change that.
  lines: List<Stroke>,  // These took its place, if any did.
}

// Returns the first rule that's broken. Outlines have to come with their closing lines.
pub fn broken_point_rule(
  paths: [Path],
  distance: F64,
  tolerance: F64,
  round: Runs,
  pointed: Runs,
) -> Text? {
  base = paths[0].start
  outlines = paths.map(path => strokes_of(moved(path, at => at - base)))
  extent = outlines.flat_map(strokes => strokes).map(stroke => stroke.end.length()).max() else 0.0
  rounding = 16.0 * F64.epsilon() * (base.length() + extent + distance)
  case = Case { outlines, distance, tolerance, rounding }

  corners = case.corners(round, pointed, base) else return "more than the corners' arcs changed"
  for corner in corners {
    if not corner.lines.is_empty() {
      if not case.follows_its_arc(corner) { return "a point is in the wrong place" }
      if not case.may_be_pointed(corner, corners) { return "a corner should have stayed round" }
    } else if case.must_be_pointed(corner, corners) {
      return "a corner should have been pointed"
    }
  }

  strokes = pointed.flat_map(run => run).map(((_, piece)) => stroke_of(slid(piece, -base)))
  blur = 1e-5 + 8.0 * (rounding * distance).sqrt()
  for line in corners.flat_map(corner => corner.lines) {
    if case.room_for(line) < -tolerance { return "a line is too near" }
    if strokes.any(other => crosses(line, other, tolerance, blur)) { return "two pieces cross" }
  }

  none
}

// Returns none unless the runs are exactly the same, but for two lines in place of a corner's arc.
fn Case.corners(self, round: Runs, pointed: Runs, base: Point) -> List<Corner>? {
  if round.size != pointed.size { return none }

  var corners = List<Corner>()
  for index, run in round {
    var rest = pointed[index].reversed()
    for (outline, piece) in run {
      first = try rest.pop()
      var lines = List<Stroke>()
      if first != (outline, piece) {
        second = try rest.pop()
        is_replaced = piece.origin is :corner(_)
          and piece.shape is :arc(_)
          and first == (outline, Piece { ..piece, end: first.1.end, shape: :line })
          and second == (outline, Piece { ..piece, start: first.1.end, shape: :line })
        if not is_replaced { return none }
        lines = [stroke_of(slid(first.1, -base)), stroke_of(slid(second.1, -base))]
      }

      if piece.origin is :corner(at) and piece.shape is :arc(_) {
        arc = stroke_of(slid(piece, -base))
        corners.push(Corner { arc, turn: @turn_at(@outlines[outline], at), lines })
      }
    }

    if not rest.is_empty() { return none }
  }

  corners
}

fn Case.turn_at(self, strokes: [Stroke], index: Int) -> F64? {
  if strokes.any(stroke => @rounding < stroke.length() <= @tolerance) { return none }

  around = strokes[index..] + strokes[..index]
  before = try around.last_where(stroke => stroke.length() > @rounding)
  ((around[0].direction(0) - before.direction(1) + pi).floor_mod(tau) - pi).abs()
}

// Returns how far the point would be from the corner.
fn Corner.reach(self) -> F64 {
  if @arc.sweep.abs() < pi { @arc.radius() / (@arc.sweep / 2.0).cos() } else { F64.infinity() }
}

fn Corner.tangents(self) -> List<Stroke> {
  tip = step(@arc.center, @arc.direction(0.5) - @arc.sweep.sign() * pi / 2.0, @reach())
  [Stroke { ..@arc, end: tip, sweep: 0.0 }, Stroke { ..@arc, start: tip, sweep: 0.0 }]
}

// Each line has to stay on the tangent at its end of the arc.
fn Case.follows_its_arc(self, corner: Corner) -> Bool {
  (arc, tip) = (corner.arc, corner.lines[0].end)
  gap(tip, arc.center) <= 4.0 * @distance + 8.0 * @rounding
    and gap(step(arc.start, arc.direction(0), gap(arc.start, tip)), tip) <= @tolerance
    and gap(step(arc.end, arc.direction(1), -gap(arc.end, tip)), tip) <= @tolerance
}

// Returns how much further a line is from the source than the distance. A stroke that it doesn't
// cross is nearest at one of its ends, or opposite one of the stroke's ends or its center.
fn Case.room_for(self, line: Stroke) -> F64 {
  var least = F64.infinity()
  along = line.end - line.start
  for stroke in @outlines.flat_map(strokes => strokes) {
    feet = [stroke.start, stroke.end, stroke.center].map(
      at => ((at - line.start).dot(along) / along.length_squared()).clamp(0, 1)
    )
    for part in feet + parts { least = min(least, stroke.gap_to(line.at(part))) }
  }

  least - @distance
}

// Returns true if a corner misses none of the limits on a point by more than `allowance`.
fn Case.fits(self, corner: Corner, allowance: F64) -> Bool {
  corner.reach() <= 4.0 * @distance + 4.0 * allowance
    and (corner.turn is not some(turn) or (turn - corner.arc.sweep.abs()) * @distance <= allowance)
    and corner.tangents().all(line => @room_for(line) >= -allowance)
}

fn Case.surely_fits(self, corner: Corner) -> Bool {
  corner.turn is not none and corner.reach() > @distance + @tolerance and @fits(corner, @rounding)
}

fn Case.may_be_pointed(self, corner: Corner, all: [Corner]) -> Bool {
  @fits(corner, @tolerance)
    and not all.any(other => points_cross(corner, other, @tolerance) and @surely_fits(other))
}

fn Case.must_be_pointed(self, corner: Corner, all: [Corner]) -> Bool {
  @surely_fits(corner)
    and not all.any(other => points_cross(corner, other, @rounding) and @fits(other, @tolerance))
}

fn points_cross(one: Corner, other: Corner, depth: F64) -> Bool {
  one.tangents()
    .any(a => other.tangents().any(b => is_across(a, b, depth) and is_across(b, a, depth)))
}

fn is_across(a: Stroke, b: Stroke, depth: F64) -> Bool {
  (start, end) = (b.leftness(a.start), b.leftness(a.end))
  start * end < 0.0 and min(start.abs(), end.abs()) > depth
}
