// The outlines that the caller gives, checked and put in the form that the later stages use.

import ../geometry/curve { Curve }
import ./contact { find_contact }
import ./outline { Edge, closed_curves_of, edges_of }
import ./request { Path, Precision, Problem, Request, Side, check_ranges }
import ./thin { Thin }

pub type Resize = grow | shrink

// Both count from 0. The line that closes an outline comes after its other segments.
pub data SegmentId { outline: Int, segment: Int }

pub SegmentId is Shown {
  fn text(self) -> Text { "segment {@segment} of outline {@outline}" }
}

pub type RegionProblem =
  | bad_number(Problem)        // The distance or the tolerance is at fault.
  | bad_outline(Int, Problem)  // This holds the outline's index, and so does the next.
  | only_a_point(Int)
  | contact(SegmentId, SegmentId)  // These cross or touch.

pub RegionProblem is Shown {
  fn text(self) -> Text {
    match self {
      :bad_number(problem) => "{problem}"
      :bad_outline(outline, problem) => "in outline {outline}, {problem}"
      :only_a_point(outline) => "outline {outline} is only a point"
      :contact(one, other) => "{one} crosses or touches {other}"
    }
  }
}

pub data Region {
  request: Request,
  ids: List<SegmentId>,  // The caller's name for each of the request's segments.
} where ids.size == request.source.size

pub fn Region.new(outlines: [Path], resize: Resize, distance: F64, tolerance: F64?) -> Region
    fails RegionProblem {
  check_ranges(distance, tolerance) catch problem { fail :bad_number(problem) }
  drawn = curves_by_outline(outlines)
  precision = Precision(drawn.flat_map(curves => curves), distance, tolerance) catch problem {
    fail :bad_number(problem)
  }

  var edges = List<Edge>(), ids = List<SegmentId>(), rings = List<List<Curve>>()
  for outline, curves in drawn {
    ring = edges_of(curves, precision)
    if ring.is_empty() { fail :only_a_point(outline) }

    for edge in ring { ids.push(SegmentId { outline, segment: edge.segment }) }
    rings.push(ring.map(edge => edge.curve))
    edges += ring
  }

  side = if resize is :grow { Side.right } else { Side.left }
  request = Request.around(rings, side, distance, precision)
  if find_contact(edges, Thin(request), request) is some((one, other)) {
    fail :contact(ids[one], ids[other])
  }

  Region { request, ids }
}

fn curves_by_outline(outlines: [Path]) -> List<List<Curve>> fails RegionProblem {
  var drawn = List<List<Curve>>()
  for outline, path in outlines {
    drawn.push(closed_curves_of(path) catch problem { fail :bad_outline(outline, problem) })
  }

  drawn
}
