// Cuts from the raw offset whatever is too near the source.
//
// Each piece is tested against each segment near it, and not against the other pieces. Where the
// raw offset crosses itself it also passes into a segment's margin, so every crossing gets its cut.
// So do the places where it comes too near without a crossing, such as beside the path's ends.

import ../geometry/bounds { Bounds }
import ../geometry/curve { Curve }
import ../geometry/plane { point }
import ../geometry/spans { Span, without }
import ../geometry/tree { Tree }
import ./request { Request }
import ./shift { Origin, RawPiece }
import ./twist { Twist, without_twists }

// A stretch of a raw piece that survived.
pub data Fragment {
  origin: Origin,
  curve: Curve,
  uncut: Curve,
  is_whisker: Bool,  // It's too near the source, but by less than the slack.
}

// Returns the fragments in the order of the path.
pub fn trim(pieces: [RawPiece], request: Request) -> List<Fragment> {
  claim every fragment in result {
    any piece in pieces { piece.origin == fragment.origin }
  }

  // A piece is at exactly the distance from its own segment, and often from others. The slack
  // keeps rounding from deciding those, at the price of going a little past each crossing.
  margin = request.distance - request.slack

  tree = Tree(request.source.map(Bounds.of))
  var fragments = List<Fragment>()
  for piece in pieces {
    for span in clear_spans(piece.curve, piece.twists, request.source, tree, margin) {
      curve = piece.curve.between_positions(span.from, span.to)
      fragments.push(Fragment {
        origin: piece.origin,
        curve,
        uncut: piece.curve,
        is_whisker: is_whisker(curve, piece.twists, request, tree),
      })
    }
  }

  fragments
}

// A piece that's too near except where it touches the offset leaves a whisker there. Its length
// goes by the square root of the slack, so a quarter of the slack would leave only half of it.
fn is_whisker(curve: Curve, twists: [Twist], request: Request, tree: Tree) -> Bool {
  proved require tree.item_count == request.source.size

  if curve.length > request.longest_whisker() { return false }

  margin = request.distance - request.slack / 4.0
  clear = clear_spans(curve, twists, request.source, tree, margin)
  clear.sum(span => span.to - span.from) < 0.6 * curve.length
}

// Returns the stretches of a piece that are at least `margin` from all of the source but `twists`.
fn clear_spans(
  piece: Curve,
  twists: [Twist],
  source: [Curve],
  tree: Tree,
  margin: F64,
) -> List<Span> {
  proved require tree.item_count == source.size

  if not (0.0 < piece.length) { return [] }

  var clear: List<Span> = [Span { from: 0.0, to: piece.length }]
  if margin <= 0.0 { return clear }

  // Only what's left of the piece can still be cut, so the search narrows as it goes.
  var search = tree.search(), left = Bounds.of(piece)
  while tree.next(edit search, left, margin) is some(index) {
    decreases tree.work_left(search)

    holes = spans_within(piece, without_twists(source[index], index, twists), margin)
    if holes.is_empty() { continue }

    for hole in holes { clear = without(clear, hole) }
    if clear.is_empty() { break }
    left = Bounds.of(piece.between_positions(clear[0].from, clear[clear.size - 1].to))
  }

  clear
}

// Returns the stretches of a piece that are less than `margin` from one segment.
fn spans_within(piece: Curve, segment: Curve, margin: F64) -> List<Span> {
  // The margin's edge lies on a circle around each end of the segment and a parallel on each side.
  var cuts: List<F64> = [0.0, piece.length]
  for end in [segment.start, segment.end] {
    cuts.append(piece.crossings(Curve(end + point(margin, 0), point(0, 1), 1.0 / margin, 0)))
  }

  for shift in [margin, -margin] {
    if segment.shifted(shift) is some(edge) { cuts.append(piece.crossings(edge)) }
  }

  // Between two cuts the piece is all inside or all outside, so one point speaks for the rest.
  cuts.sort()
  var inside = List<Span>()
  for index in 1..cuts.size {
    (from, to) = (cuts[index - 1], cuts[index])
    if from < to and segment.distance_to(piece.point_at((from + to) / 2.0)) < margin {
      inside.push(Span { from, to })
    }
  }

  inside
}
