// The outlines that the caller gives, checked and put in the form that the later stages use.

import ../geometry/curve { Curve }
import ../geometry/plane { Point }
import ./contact { find_contact }
import ./input { Path, Problem, Side }
import ./outline { Edge, closed_curves_of, edges_of }
import ./precision { Precision }
import ./ranges { check_ranges, is_sound }
import ./request { Request }
import ./shift { Origin, index_in }
import ./sides { has_sure_sides, region_sides }
import ./thin/marks { Marks }
import ./thin/stops { Budget }

pub type Resize = grow | shrink

// Both count from 0. The line that closes an outline comes after its other segments.
pub data SegmentId { outline: Int, segment: Int }

pub spec fn SegmentId.is_in(self, outlines: [Path]) -> Bool {
  0 <= @outline < outlines.size and 0 <= @segment <= outlines[@outline].segments.size
}

pub SegmentId is Shown {
  fn text(self) -> Text { "segment {@segment} of outline {@outline}" }
}

pub type RegionProblem =
  | bad_number(Problem)        // The distance or the tolerance is at fault.
  | bad_outline(Int, Problem)  // This holds the outline's index, and so does the next.
  | only_a_point(Int)
  | contact(SegmentId, SegmentId)  // These cross or touch.
  | no_closed_run(Point)           // Rounding left a gap here that can't be closed safely.

pub RegionProblem is Shown {
  fn text(self) -> Text {
    match self {
      :bad_number(problem) => "{problem}"
      :bad_outline(outline, problem) => "in outline {outline}, {problem}"
      :only_a_point(outline) => "outline {outline} is only a point"
      :contact(one, other) => "{one} crosses or touches {other}"
      :no_closed_run(at) =>
        "rounding leaves a run open at {at.x}, {at.y}, so try another distance or tolerance"
    }
  }
}

pub data Region {
  request: Request,     // Its outlines are turned so that the region is on their left.
  labels: List<Label>,  // There's one for each of the request's segments.
  collapsed: Set<SegmentId>,
  has_sure_sides: Bool,
} where labels.size == request.source.size

// The caller's names for a segment, and for the corner that's now at its start.
pub data Label { outline: Int, segment: Int, corner: Origin }

pub fn Region.new(outlines: [Path], resize: Resize, distance: F64, tolerance: F64?) -> Region
    fails RegionProblem {
  spec is_in_range = 0.0 <= distance <= 1e100 and every path in outlines { is_sound(path) }

  claim if succeeds { is_in_range }
  claim if fails :bad_outline(outline, _) {
    outlines.get(outline) is some(path) and not is_sound(path)
  }

  claim if is_in_range and tolerance is none { never fails :bad_number(_) }
  claim if succeeds and tolerance is some(given) {
    result.request.tolerance() == given and 0.0 < given <= 1e100
  }

  claim if succeeds {
    every label in result.labels {
      label.id().is_in(outlines)
        and SegmentId { outline: label.outline, segment: index_in(label.corner) }.is_in(outlines)
    }
  }

  check_ranges(distance, tolerance) catch problem { fail :bad_number(problem) }
  drawn = curves_by_outline(outlines)
  precision = Precision(drawn.flat_map(curves => curves), distance, tolerance) catch problem {
    fail :bad_number(problem)
  }

  edge_lists = drawn.map(curves => edges_of(curves, precision))
  if edge_lists.find_where(edges => edges.is_empty()) is some(outline) {
    fail :only_a_point(outline)
  }

  side = if resize is :grow { Side.right } else { Side.left }
  as_drawn = Layout(edge_lists, List.filled(edge_lists.size, Side.left), side, distance, precision)
  marks = as_drawn.checked_marks(edge_lists)

  (sides, is_sure) =
    (region_sides(marks, as_drawn.request), has_sure_sides(marks, as_drawn.request))
  turned = if sides.has(:right) {
    Layout(edge_lists, sides, side, distance, precision)
  } else {
    as_drawn
  }

  Layout { request, labels } = take turned
  Region {
    collapsed: collapsed_arcs(drawn, sides, request),
    request,
    labels,
    has_sure_sides: is_sure,
  }
}

// Returns the outline that one of the request's origins is on, and what the caller calls it there.
pub fn Region.name_of(self, origin: Origin) -> (Int, Origin) {
  proved require origin.is_below(@labels.size)

  label = @labels[index_in(origin)]
  (label.outline, if origin is :corner(_) { label.corner } else { :segment(label.segment) })
}

// Returns the index of each segment that starts between the two halves of a stretched arc.
pub fn Region.seams(self) -> Set<Int> {
  var seams = Set<Int>()
  for index, label in @labels {
    if label.corner is :segment(_) { seams.add(index) }
  }

  seams
}

// Closing an outline can stretch an arc, and so leave a sliver of one that has no radius left.
pub fn Region.is_dropped(self, origin: Origin) -> Bool {
  proved require origin.is_below(@labels.size)

  @name_of(origin) is (outline, :segment(segment))
    and @collapsed.has(SegmentId { outline, segment })
}

// Returns true if a piece may have this origin.
pub spec fn Region.allows(self, origin: Origin) -> Bool {
  origin.is_below(@labels.size) and not @is_dropped(origin)
}

fn Label.id(self) -> SegmentId { SegmentId { outline: @outline, segment: @segment } }

fn curves_by_outline(outlines: [Path]) -> List<List<Curve>> fails RegionProblem {
  claim if fails {
    fails :bad_outline(outline, _) and outlines.get(outline) is some(path) and not is_sound(path)
  }

  claim if succeeds {
    result.size == outlines.size and every at, path in outlines {
      is_sound(path) and result[at].size <= path.segments.size + 1
    }
  }

  var drawn = List<List<Curve>>()
  for outline, path in outlines {
    drawn.push(closed_curves_of(path) catch problem { fail :bad_outline(outline, problem) })
  }

  drawn
}

data Layout { request: Request, labels: List<Label> } where labels.size == request.source.size

spec fn Label.is_from(self, edges: [Edge]) -> Bool {
  edges.any(edge => edge.segment == @segment)
    and edges.any(edge => edge.segment == index_in(@corner))
}

// Turns each outline around if the region is on its right.
fn Layout.new(
  edge_lists: [List<Edge>],
  sides: [Side],
  side: Side,
  distance: F64,
  precision: Precision,
) -> Layout {
  proved require sides.size == edge_lists.size, every edges in edge_lists { not edges.is_empty() }
  claim result.labels.size == edge_lists.sum(edges => edges.size)
  claim identical(result.request.tolerance(), precision.tolerance)
  claim result.request.outlines.size == edge_lists.size
  claim every label in result.labels {
    0 <= label.outline < edge_lists.size and label.is_from(edge_lists[label.outline])
  }

  var curves = List<List<Curve>>(), labels = List<Label>()
  for outline, edges in edge_lists {
    invariant labels.size == edge_lists[..outline].sum(done => done.size)
    invariant labels.size == curves.sum(done => done.size)

    is_turned = sides[outline] is :right
    curves.push(
      if is_turned {
        edges.map(edge => edge.curve.reversed()).reversed()
      } else {
        edges.map(edge => edge.curve)
      }
    )

    for at in 0..edges.size { labels.push(Label(outline, edges, at, is_turned)) }
  }

  Layout { request: Request.around(curves, side, distance, precision), labels }
}

// Fails if the outlines touch anywhere but within one of the tips.
fn Layout.checked_marks(self, edge_lists: [List<Edge>]) -> Marks fails RegionProblem {
  proved require @labels.size == edge_lists.sum(edges => edges.size)
  claim if fails { fails :contact(_, _) }

  marks = Marks(@request, Budget())
  (one, other) = @contact(edge_lists, marks) else return marks
  if marks.is_complete { fail :contact(one, other) }

  // A tip that the budget didn't allow may hold that touch.
  all = Marks(@request, Budget.endless())
  if @contact(edge_lists, all) is some((first, second)) { fail :contact(first, second) }
  all
}

fn Layout.contact(self, edge_lists: [List<Edge>], marks: Marks) -> (SegmentId, SegmentId)? {
  proved require @labels.size == edge_lists.sum(edges => edges.size)

  var all = List<Edge>()
  for edges in edge_lists { all.extend(edges) }

  (one, other) = try find_contact(all, marks, @request)
  (@labels[one].id(), @labels[other].id())
}

// Returns the label of the edge that's at one place in an outline, once that's been turned.
fn Label.new(outline: Int, edges: [Edge], at: Int, is_turned: Bool) -> Label {
  proved require 0 <= at < edges.size
  claim result.outline == outline and result.is_from(edges)

  // A corner is named after the edge that was drawn from it.
  own = if is_turned { edges.size - 1 - at } else { at }
  from_corner = if is_turned and at > 0 { own + 1 } else { at }
  name = edges[from_corner].segment

  // There's no corner between the two halves of an arc.
  is_seam = from_corner > 0 and edges[from_corner - 1].segment == name
  Label {
    outline,
    segment: edges[own].segment,
    corner: if is_seam { :segment(name) } else { :corner(name) },
  }
}

fn collapsed_arcs(drawn: [List<Curve>], sides: [Side], request: Request) -> Set<SegmentId> {
  proved require sides.size == drawn.size

  var collapsed = Set<SegmentId>()
  for outline, curves in drawn {
    for segment, curve in curves {
      if request.collapses(if sides[outline] is :right { curve.reversed() } else { curve }) {
        collapsed.add(SegmentId { outline, segment })
      }
    }
  }

  collapsed
}
