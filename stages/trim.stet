// Cuts from the raw offset whatever is too near the source.
//
// Each piece is tested against each segment near it, and not against the other pieces. Where the
// raw offset crosses itself it also passes into a segment's margin, so every crossing gets its cut.
// So do the places where it comes too near without a crossing, such as beside the path's ends.

import ../geometry/clearance { Remains, spans_within }
import ../geometry/curve { Curve }
import ../geometry/spans { Span, without }
import ./flanks { Shelter, leaks, shelter_of, spans_within_marked }
import ./marks { Marks }
import ./request { Request }
import ./shift { Origin, RawOffset, index_in }

// A stretch of a raw piece that survived.
pub data Fragment {
  origin: Origin,
  curve: Curve,
  uncut: Curve,
  is_whisker: Bool,        // It's too near the source, but by less than the slack.
  is_spare: Bool = false,  // It bridges a thin tip's mouth, which the tip's other way may do too.
  ring: Int? = none,       // If it's from a closed outline, this is that outline's first segment.
}

// Returns the fragments in the order of the path.
pub fn trim(raw: RawOffset, request: Request) -> List<Fragment> {
  proved require every piece in raw.pieces { piece.origin.is_below(request.source.size) }
  claim every fragment in result {
    any piece in raw.pieces { piece.origin == fragment.origin }
  }

  // A piece is at exactly the distance from its own segment, and often from others. The slack
  // keeps rounding from deciding those, at the price of going a little past each crossing.
  margin = request.distance - request.slack

  var fragments = List<Fragment>()
  for piece in raw.pieces {
    shelter = shelter_of(piece, raw.marks, request)
    var spans = far_spans(piece.curve, margin, raw.marks, request, shelter)
    if not spans.is_empty() {
      for hole in leaks(piece, raw.marks, request) { spans = without(spans, hole) }
    }

    for span in spans {
      curve = piece.curve.between_positions(span.from, span.to)
      fragments.push(Fragment {
        origin: piece.origin,
        curve,
        uncut: piece.curve,
        is_whisker: is_whisker(curve, raw.marks, request),
        is_spare: is_spare(piece.origin, raw.marks),
        ring: request.rings.get(index_in(piece.origin))?.from,
      })
    }
  }

  fragments
}

// A piece that's too near except where it touches the offset leaves a whisker there. Its length
// goes by the square root of the slack, so a quarter of the slack would leave only half of it.
fn is_whisker(curve: Curve, marks: Marks, request: Request) -> Bool {
  if curve.length > request.longest_whisker() { return false }

  clear = far_spans(curve, request.distance - request.slack / 4.0, marks, request)
  clear.sum(span => span.to - span.from) < 0.6 * curve.length
}

fn is_spare(origin: Origin, marks: Marks) -> Bool {
  origin is :corner(index) and marks.get(index) is some(mark) and mark.is_corner_inside
}

// After a piece has met this many marked segments, it's taken to be in a crowd of them.
const crowd = 16

// Returns the stretches of a piece that are at least `margin` from all of the source.
pub fn far_spans(
  piece: Curve,
  margin: F64,
  marks: Marks,
  request: Request,
  shelter: Shelter = Shelter {},
) -> List<Span> {
  var clear = Remains(piece, request.tree), met = 0, along = 0
  while clear.next(request.tree, margin) is some(index) {
    decreases request.tree.work_left(clear.search)

    cut_near(edit clear, shelter, index, margin, marks, request)
    if not marks.has(index) { continue }

    // The search goes through a crowd one neighborhood at a time, and a marked segment cuts little.
    // Where a track stands still, those that follow one another are from all over it.
    if met < crowd {
      met += 1
      along = index
    } else {
      along = (along + 1) % request.source.size
      cut_near(edit clear, shelter, along, margin, marks, request)
    }
  }

  clear.spans
}

// Cuts from what's left of a piece whatever is too near one segment.
fn cut_near(
  edit clear: Remains,
  shelter: Shelter,
  index: Int,
  margin: F64,
  marks: Marks,
  request: Request,
) {
  proved require request.has(index)
  claim identical(clear.search, old clear.search)

  holes = spans_within(clear.piece, request.source[index], margin)
  if not holes.any(hole => clear.meets(hole)) { return }

  clear.cut(
    if marks.has(index) {
      spans_within_marked(clear.piece, shelter, index, margin, marks, request)
    } else {
      holes
    }
  )
}
