// The outlines that the caller gives, checked and put in the form that the later stages use.

import ../geometry/curve { Curve }
import ../geometry/plane { Point }
import ./contact { find_contact }
import ./outline { Edge, closed_curves_of, edges_of }
import ./request { Path, Precision, Problem, Request, Side, check_ranges }
import ./shift { Origin }
import ./sides { has_sure_sides, region_sides }
import ./thin { Thin }

pub type Resize = grow | shrink

// Both count from 0. The line that closes an outline comes after its other segments.
pub data SegmentId { outline: Int, segment: Int }

pub SegmentId is Shown {
  fn text(self) -> Text { "segment {@segment} of outline {@outline}" }
}

pub type RegionProblem =
  | bad_number(Problem)        // The distance or the tolerance is at fault.
  | bad_outline(Int, Problem)  // This holds the outline's index, and so does the next.
  | only_a_point(Int)
  | contact(SegmentId, SegmentId)  // These cross or touch.
  | no_closed_run(Point)           // Rounding left a gap here that can't be closed safely.

pub RegionProblem is Shown {
  fn text(self) -> Text {
    match self {
      :bad_number(problem) => "{problem}"
      :bad_outline(outline, problem) => "in outline {outline}, {problem}"
      :only_a_point(outline) => "outline {outline} is only a point"
      :contact(one, other) => "{one} crosses or touches {other}"
      :no_closed_run(at) =>
        "rounding leaves a run open at {at.x}, {at.y}, so try another distance or tolerance"
    }
  }
}

pub data Region {
  request: Request,     // Its outlines are turned so that the region is on their left.
  labels: List<Label>,  // There's one for each of the request's segments.
  collapsed: Set<SegmentId>,
  has_sure_sides: Bool,
} where labels.size == request.source.size

// The caller's names for a segment, and for the corner that's now at its start.
pub data Label { outline: Int, segment: Int, corner: Origin }

pub fn Region.new(outlines: [Path], resize: Resize, distance: F64, tolerance: F64?) -> Region
    fails RegionProblem {
  check_ranges(distance, tolerance) catch problem { fail :bad_number(problem) }
  drawn = curves_by_outline(outlines)
  precision = Precision(drawn.flat_map(curves => curves), distance, tolerance) catch problem {
    fail :bad_number(problem)
  }

  rings = drawn.map(curves => edges_of(curves, precision))
  if rings.find_where(ring => ring.is_empty()) is some(outline) { fail :only_a_point(outline) }

  side = if resize is :grow { Side.right } else { Side.left }
  as_drawn = Layout(rings, List.filled(rings.size, Side.left))
  request = Request.around(as_drawn.curves, side, distance, precision)
  thin = Thin(request)
  if find_contact(rings.flat_map(ring => ring), thin, request) is some((one, other)) {
    fail :contact(as_drawn.labels[one].id(), as_drawn.labels[other].id())
  }

  sides = region_sides(thin, request)
  is_sure = has_sure_sides(thin, request)
  layout = Layout(rings, sides)
  turned = if sides.has(:right) {
    Request.around(layout.curves, side, distance, precision)
  } else {
    request
  }

  Region {
    collapsed: collapsed_arcs(drawn, sides, turned),
    request: turned,
    labels: layout.labels,
    has_sure_sides: is_sure,
  }
}

// Returns the outline that one of the request's origins is on, and what the caller calls it there.
pub fn Region.name_of(self, origin: Origin) -> (Int, Origin) {
  label = @labels[origin.index()]
  (label.outline, if origin is :corner(_) { label.corner } else { :segment(label.segment) })
}

// Closing an outline can stretch an arc, and so leave a sliver of one that has no radius left.
pub fn Region.is_dropped(self, origin: Origin) -> Bool {
  @name_of(origin) is (outline, :segment(segment))
    and @collapsed.has(SegmentId { outline, segment })
}

fn Label.id(self) -> SegmentId { SegmentId { outline: @outline, segment: @segment } }

fn curves_by_outline(outlines: [Path]) -> List<List<Curve>> fails RegionProblem {
  var drawn = List<List<Curve>>()
  for outline, path in outlines {
    drawn.push(closed_curves_of(path) catch problem { fail :bad_outline(outline, problem) })
  }

  drawn
}

data Layout { curves: List<List<Curve>>, labels: List<Label> }

// Turns each outline around if the region is on its right.
fn Layout.new(rings: [List<Edge>], sides: [Side]) -> Layout {
  proved require sides.size == rings.size

  var curves = List<List<Curve>>(), labels = List<Label>()
  for outline, ring in rings {
    is_turned = sides[outline] is :right
    var segments = ring.map(edge => edge.segment)
    var course = ring.map(edge => if is_turned { edge.curve.reversed() } else { edge.curve })
    if is_turned {
      segments.reverse()
      course.reverse()
    }

    for at, segment in segments {
      before = segments[(at + segments.size - 1) % segments.size]

      // There's no corner between the two halves of an arc.
      corner = if at > 0 and before == segment {
        Origin.segment(segment)
      } else {
        Origin.corner(if is_turned { before } else { segment })
      }

      labels.push(Label { outline, segment, corner })
    }

    curves.push(course)
  }

  Layout { curves, labels }
}

fn collapsed_arcs(drawn: [List<Curve>], sides: [Side], request: Request) -> Set<SegmentId> {
  proved require sides.size == drawn.size

  var collapsed = Set<SegmentId>()
  for outline, curves in drawn {
    for segment, curve in curves {
      if request.collapses(if sides[outline] is :right { curve.reversed() } else { curve }) {
        collapsed.add(SegmentId { outline, segment })
      }
    }
  }

  collapsed
}
