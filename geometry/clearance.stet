// Finds the stretches of a curve that are near other curves, and those that are clear of them.

import ./bounds { Bounds }
import ./curve { Curve }
import ./plane { Point, left_of, point }
import ./spans { Span, without }
import ./tree { Search, Tree }

// What's left of a piece, as the items of a tree cut their holes in it one at a time.
pub type Remains {
  pub readonly piece: Curve,
  pub readonly spans: List<Span>,
  bounds: Bounds,
  pub readonly search: Search,
}

pub fn Remains.new(piece: Curve, tree: Tree) -> Remains {
  claim tree.owns(result.search)

  spans: List<Span> = if 0.0 < piece.length { [Span { from: 0.0, to: piece.length }] } else { [] }
  Remains { piece, spans, bounds: Bounds.of(piece), search: tree.search() }
}

// Returns the index of another item that may be within `radius` of what's left.
pub fn Remains.next(edit self, tree: Tree, radius: F64) -> Int? {
  proved require tree.owns(@search)
  claim tree.owns(@search)
  claim if result is some(index) { 0 <= index < tree.item_count }
  claim result is none or tree.work_left(@search) < tree.work_left(old @search)

  if @spans.is_empty() or radius <= 0.0 { none } else { tree.next(edit @search, @bounds, radius) }
}

// Returns true if a hole would take some of what's left.
pub fn Remains.meets(self, hole: Span) -> Bool {
  @spans.get(@spans.partition_point(span => span.to <= hole.from)) is some(next)
    and next.from < hole.to
}

// Only what's left of the piece can still be cut, so this narrows the search too.
pub fn Remains.cut(edit self, holes: [Span]) {
  if holes.is_empty() { return }

  // A long edge can be cut by thousands of holes, so each goes only to the spans that it meets.
  for hole in holes {
    from = @spans.partition_point(span => span.to <= hole.from)
    to = from + @spans[from..].partition_point(span => span.from < hole.to)
    left = without(@spans[from..to], hole)
    @spans.remove_range(from, to)
    for span in reverse left { @spans.insert(from, span) }
  }

  if @spans.is_empty() { return }
  @bounds = Bounds.of(@piece.between_positions(@spans[0].from, @spans[@spans.size - 1].to))
}

// Returns the stretches of a piece that are less than `margin` from one segment.
pub fn spans_within(piece: Curve, segment: Curve, margin: F64) -> List<Span> {
  // The margin's edge lies on a circle around each end of the segment and a parallel on each side.
  var cuts: List<F64> = [0.0, piece.length]
  for end in [segment.start, segment.end] {
    cuts.append(piece.crossings(Curve(end + point(margin, 0), point(0, 1), 1.0 / margin, 0)))
  }

  for shift in [margin, -margin] {
    if segment.shifted(shift) is some(edge) { cuts.append(piece.crossings(edge)) }
  }

  spans_where(piece, cuts, at => segment.distance_to(at) < margin)
}

// Returns the same, with those that meet made into one.
pub fn whole_spans_within(piece: Curve, segment: Curve, margin: F64) -> List<Span> {
  var spans = List<Span>()
  for span in spans_within(piece, segment, margin) {
    if spans.last() is some(last) and last.to == span.from {
      spans[spans.size - 1] = Span { from: last.from, to: span.to }
    } else {
      spans.push(span)
    }
  }

  spans
}

// Returns true if all of a piece is less than `margin` from one segment.
pub fn is_within(piece: Curve, segment: Curve, margin: F64) -> Bool {
  if not [piece.start, piece.end].all(end => segment.distance_to(end) < margin) { return false }
  if piece.is_line() and segment.is_line() { return true }

  var reached = 0.0
  for span in spans_within(piece, segment, margin) {
    if span.from == reached { reached = span.to }
  }

  reached == piece.length
}

// Returns the stretches of a piece in the band that `edge` swept, as it was shifted to the left by
// `shift`. The band is longer by `slack` at each end, so that no crack opens between two that meet.
pub fn spans_swept(piece: Curve, edge: Curve, shift: F64, slack: F64) -> List<Span> {
  var cuts: List<F64> = [0.0, piece.length]
  cuts.append(piece.crossings(edge))
  if edge.shifted(-shift) is some(base) { cuts.append(piece.crossings(base)) }
  for end in [0.0, edge.length] {
    cuts.append(piece.crossings(Curve(edge.point_at(end), left_of(edge.heading_at(end)), 0, 0)))
  }

  spans_where(piece, cuts, at => {
    position = edge.nearest_position(at)
    (heading, to_edge) = (edge.heading_at(position), edge.point_at(position) - at)
    heading.dot(to_edge).abs() <= slack and 0.0 < heading.cross(to_edge) / shift <= 1.0
  })
}

// Between two cuts the piece is all inside or all outside, so one point speaks for the rest.
fn spans_where(piece: Curve, take cuts: List<F64>, is_inside: fn(Point) -> Bool) -> List<Span> {
  cuts.sort()
  var inside = List<Span>()
  for index in 1..cuts.size {
    (from, to) = (cuts[index - 1], cuts[index])
    if from < to and is_inside(piece.point_at((from + to) / 2.0)) { inside.push(Span { from, to }) }
  }

  inside
}
