// What trimming leaves of the raw offset, and the later stages join up.

import ../geometry/curve { Curve }
import ./shift { Origin }

// A stretch of a raw piece that survived.
pub data Fragment {
  origin: Origin,
  curve: Curve,
  uncut: Curve,
  is_whisker: Bool,        // It may be there only by rounding, as whiskers.stet explains.
  is_spare: Bool = false,  // It bridges a thin tip's mouth, which the tip's other way may do too.
  outline: Int? = none,    // If it's from a closed outline, this is that outline's index.
}

// Returns true if each of `parts` has the origin of one of `fragments`.
pub spec fn are_from(parts: [Fragment], fragments: [Fragment]) -> Bool {
  every part in parts {
    any fragment in fragments { fragment.origin == part.origin }
  }
}

pub spec fn have_same_origins(a: [Fragment], b: [Fragment]) -> Bool {
  a.size == b.size and every index in 0..a.size { a[index].origin == b[index].origin }
}
