// Cuts from the raw offset whatever is too near the source.
//
// Each piece is tested against each segment near it, and not against the other pieces. Where the
// raw offset crosses itself it also passes into a segment's margin, so every crossing gets its cut.
// So do the places where it comes too near without a crossing, such as beside the path's ends.

import ../geometry/spans { without }
import ./fragment { Fragment }
import ./margin { Probe, far_spans }
import ./request { Request }
import ./shift { Origin, RawOffset, index_in }
import ./thin/flanks { leaks }
import ./thin/marks { Marks }
import ./whiskers { is_whisker }

// Returns the fragments in the order of the path.
pub fn trim(raw: RawOffset, request: Request) -> List<Fragment> {
  proved require every piece in raw.pieces { piece.origin.is_below(request.source.size) }
  claim every fragment in result {
    any piece in raw.pieces { piece.origin == fragment.origin }
  }

  // A piece is at exactly the distance from its own segment, and often from others. The slack
  // keeps rounding from deciding those, at the price of going a little past each crossing.
  margin = request.distance - request.slack()

  var fragments = List<Fragment>()
  for piece in raw.pieces {
    probe = Probe { curve: piece.curve, margin, origin: piece.origin }
    var spans = far_spans(probe, raw.marks, request)
    if not spans.is_empty() {
      for hole in leaks(piece, raw.marks, request) { spans = without(spans, hole) }
    }

    for span in spans {
      curve = piece.curve.between_positions(span.from, span.to)
      fragments.push(Fragment {
        origin: piece.origin,
        curve,
        uncut: piece.curve,
        is_whisker: is_whisker(curve, raw.marks, request),
        is_spare: is_spare(piece.origin, raw.marks),
        outline: request.outline_of.get(index_in(piece.origin)),
      })
    }
  }

  fragments
}

fn is_spare(origin: Origin, marks: Marks) -> Bool {
  origin is :corner(index) and marks.get(index) is some(mark) and mark.is_corner_inside
}
