// Makes a path into a closed outline, whose edges each end exactly where the next starts.

import math { pi }
import ../geometry/curve { Curve }
import ../geometry/plane { Point, distance }
import ./input { Path, Problem }
import ./precision { Precision }
import ./ranges { is_sound }
import ./segments { curves_of }
import ./weld { welded }

// A segment that's more than a repeated point, or half of one.
pub data Edge {
  segment: Int,
  curve: Curve,
  drawn: Curve,          // This is the curve before it was moved to meet its neighbors.
  repeats: List<Curve>,  // These were merged into its start.
}

// Returns a curve for each segment, and then the line that closes the path if it needs one.
pub fn closed_curves_of(path: Path) -> List<Curve> fails Problem {
  claim succeeds == is_sound(path)
  claim if succeeds { result.size <= path.segments.size + 1 }

  var curves = curves_of(path)
  end = curves.last()?.end else path.start
  if end != path.start { curves.push(Curve.between(end, path.start, 0.0)) }
  curves
}

// Returns the edges in the order of their segments. There are none if the outline is only a point.
pub fn edges_of(curves: [Curve], precision: Precision) -> List<Edge> {
  claim every edge in result { 0 <= edge.segment < curves.size }

  // Welding leaves a gap, which a long line takes up best. Going around from its end also makes the
  // outline's own start count for no more than any other corner.
  sliver = precision.sliver()
  last = curves.find_max_by(
    curve => (curve.is_line() and curve.length > 2.0 * sliver, curve.length)
  ) else return []
  if curves.all(curve => curve.stays_within(sliver, curves[0].start)) { return [] }

  var edges = List<Edge>(), repeats = List<Curve>()
  for at, curve in welded(curves[last + 1..] + curves[..last + 1], sliver) {
    segment = (last + 1 + at) % curves.size
    if curve.length != 0.0 {
      edges.push(Edge {
        segment,
        curve,
        drawn: curves[segment],
        repeats: replace(edit repeats, []),
      })
    } else if curves[segment].length != 0.0 {
      repeats.push(curves[segment])
    }
  }

  closed_at(curves[last].end, edges, repeats, precision).sorted_by(edge => edge.segment)
}

// Makes the edges end at their start. The repeats are those that came after the last of them.
fn closed_at(
  start: Point,
  take edges: List<Edge>,
  take repeats: List<Curve>,
  precision: Precision,
) -> List<Edge> {
  claim every edge in result {
    any given in old edges { given.segment == edge.segment }
  }

  // If every segment is short, even the last few may only repeat the point where the welding began.
  sliver = precision.sliver()
  kept = edges.find_last_where(edge => not edge.curve.stays_within(sliver, start)) else return []
  for edge in edges.split_off(kept + 1) { repeats += edge.repeats + [edge.drawn] }
  edges[0].repeats += repeats

  closing = edges.remove(kept)
  edges + closing.stretched_to(start, precision.slack)
}

// Moves an edge's end, and no other point of it any further than that.
fn Edge.stretched_to(self, end: Point, slack: F64) -> List<Edge> {
  claim every edge in result { edge.segment == @segment }

  if distance(@curve.end, end) <= slack / 8.0 {
    return [Edge { ..self, curve: Curve { ..@curve, end } }]
  }

  sweep = @curve.sweep()
  if sweep.abs() <= pi {
    return [Edge { ..self, curve: Curve.between(@curve.start, end, sweep) }]
  }

  // An arc of most of a turn would magnify the move, so only its second half takes it.
  (head, drawn) = (@curve.halves().0, @drawn.halves())
  tail = Curve.between(head.end, end, sweep / 2.0)
  [
    Edge { ..self, curve: head, drawn: drawn.0 },
    Edge { segment: @segment, curve: tail, drawn: drawn.1, repeats: [] },
  ]
}
