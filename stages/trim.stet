// Cuts from the raw offset whatever is too near the source.
//
// Each piece is tested against each segment near it, and not against the other pieces. Where the
// raw offset crosses itself it also passes into a segment's margin, so every crossing gets its cut.
// So do the places where it comes too near without a crossing, such as beside the path's ends.

import ../geometry/curve { Curve }
import ../geometry/spans { without }
import ./thin/flanks { leaks }
import ./margin { Probe, far_spans }
import ./thin/marks { Marks }
import ./request { Request }
import ./shift { Origin, RawOffset, index_in }

// A stretch of a raw piece that survived.
pub data Fragment {
  origin: Origin,
  curve: Curve,
  uncut: Curve,
  is_whisker: Bool,        // It's too near the source, but by less than the slack.
  is_spare: Bool = false,  // It bridges a thin tip's mouth, which the tip's other way may do too.
  ring: Int? = none,       // If it's from a closed outline, this is that outline's first segment.
}

// Returns the fragments in the order of the path.
pub fn trim(raw: RawOffset, request: Request) -> List<Fragment> {
  proved require every piece in raw.pieces { piece.origin.is_below(request.source.size) }
  claim every fragment in result {
    any piece in raw.pieces { piece.origin == fragment.origin }
  }

  // A piece is at exactly the distance from its own segment, and often from others. The slack
  // keeps rounding from deciding those, at the price of going a little past each crossing.
  margin = request.distance - request.slack

  var fragments = List<Fragment>()
  for piece in raw.pieces {
    probe = Probe { curve: piece.curve, margin, origin: piece.origin }
    var spans = far_spans(probe, raw.marks, request)
    if not spans.is_empty() {
      for hole in leaks(piece, raw.marks, request) { spans = without(spans, hole) }
    }

    for span in spans {
      curve = piece.curve.between_positions(span.from, span.to)
      fragments.push(Fragment {
        origin: piece.origin,
        curve,
        uncut: piece.curve,
        is_whisker: is_whisker(curve, raw.marks, request),
        is_spare: is_spare(piece.origin, raw.marks),
        ring: request.rings.get(index_in(piece.origin))?.from,
      })
    }
  }

  fragments
}

// A piece that's too near except where it touches the offset leaves a whisker there. Its length
// goes by the square root of the slack, so a quarter of the slack would leave only half of it.
fn is_whisker(curve: Curve, marks: Marks, request: Request) -> Bool {
  if curve.length > request.longest_whisker() { return false }

  probe = Probe { curve, margin: request.distance - request.slack / 4.0 }
  clear = far_spans(probe, marks, request)
  clear.sum(span => span.to - span.from) < 0.6 * curve.length
}

fn is_spare(origin: Origin, marks: Marks) -> Bool {
  origin is :corner(index) and marks.get(index) is some(mark) and mark.is_corner_inside
}
