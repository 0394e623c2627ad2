// Turns a chain into the run that the caller gets: no gaps, no slivers, and arcs with centers.

import ../geometry/curve { Curve }
import ../geometry/plane { Point, distance, left_of }
import ./link { Chain }
import ./request { Request }
import ./shift { Origin }

// A sweep is in radians, counterclockwise.
pub data Arc { center: Point, radius: F64, sweep: F64 }

pub type Shape = line | arc(Arc)

pub data Piece { origin: Origin, start: Point, end: Point, shape: Shape }

// Each piece starts exactly where the one before it ends. In a closed run, so does the first.
pub type Run { pub readonly pieces: List<Piece>, pub readonly is_closed: Bool }
  claim not @pieces.is_empty()
  claim every index in 1..@pieces.size { identical(@pieces[index].start, @pieces[index - 1].end) }
  claim if @is_closed { identical(@pieces[0].start, @pieces[@pieces.size - 1].end) }

pub spec fn Run.has_no_tiny_arc(self, tolerance: F64) -> Bool {
  every piece in @pieces { piece.shape is :line or piece.length() > tolerance / 2.0 }
}

pub fn Run.length(self) -> F64 { @pieces.sum(piece => piece.length()) }

pub fn Piece.length(self) -> F64 {
  match @shape {
    :line => distance(@start, @end)
    :arc(arc) => arc.radius * arc.sweep.abs()
  }
}

// Returns the point that's a fraction of the way along, from 0 at the start to 1 at the end.
pub fn Piece.point_at(self, fraction: F64) -> Point {
  :arc(arc) = @shape else return @start.mix(@end, fraction)

  // Stepping from the start, and not from the center, keeps a nearly straight arc precise.
  spoke = @start - arc.center
  angle = arc.sweep * fraction
  @start + left_of(spoke) * angle.sin() - spoke * (2.0 * (angle / 2.0).sin().powi(2))
}

// Returns none if the run would be no longer than half the tolerance.
pub fn run_of(chain: Chain, request: Request) -> Run? {
  claim if result is some(run) {
    every piece in run.pieces {
      any fragment in chain.fragments { fragment.origin == piece.origin }
    }
  }

  claim if result is some(run) { run.has_no_tiny_arc(request.tolerance()) }
  claim if result is some(run) { not (run.length() <= request.tolerance() / 2.0) }

  // A sliver is left out, and the next piece starts early to make up for it.
  sliver = request.sliver()
  start = (try chain.fragments.first()).curve.start
  var pieces = List<Piece>(), pen = start
  for fragment in chain.fragments {
    invariant identical(pen, if pieces.is_empty() { start } else { pieces[pieces.size - 1].end })

    curve = fragment.curve
    if curve.length <= sliver and distance(pen, curve.end) <= sliver { continue }

    pieces.push(Piece {
      origin: fragment.origin,
      start: pen,
      end: curve.end,
      shape: shape_of(curve, request.tolerance()),
    })

    pen = curve.end
  }

  if pieces.is_empty() { return none }
  if chain.is_closed { pieces[pieces.size - 1].end = start }

  // Without its slivers, and with lines for its shortest arcs, a run can be far shorter than its
  // chain.
  run = Run { pieces, is_closed: chain.is_closed }
  if run.length() <= request.tolerance() / 2.0 { none } else { run }
}

fn shape_of(curve: Curve, tolerance: F64) -> Shape {
  if curve.is_line() { return :line }

  arc = Arc {
    center: curve.start + left_of(curve.heading) / curve.curvature,
    radius: 1.0 / curve.curvature.abs(),
    sweep: curve.sweep(),
  }

  // The ends of a shorter arc may have been moved past each other, and a machine that goes by the
  // ends and the center would then cut the whole circle.
  if arc.radius * arc.sweep.abs() > tolerance / 2.0 { :arc(arc) } else { :line }
}
