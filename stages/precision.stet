// Chooses how small a difference has to be before a call takes no notice of it.

import ../geometry/curve { Curve }
import ./input { Problem }

// A drawing counts as at least this large, so that the squares of its curvatures don't overflow.
const smallest = 1e-100

// Rounding moves a computed point by a few epsilons of the drawing's size. This is well above that.
const slack_in_epsilons = 64.0

// Trimming and joining may each move a point by several slacks, which the tolerance has to cover.
const finest_tolerance_in_slacks = 32.0

pub data Precision {
  tolerance: F64,
  slack: F64,  // Differences smaller than this may be nothing but rounding.
}

pub fn Precision.new(curves: [Curve], distance: F64, tolerance: F64?) -> Precision fails Problem {
  slack = slack_in_epsilons * F64.epsilon() * (size_of(curves) + distance)
  finest = finest_tolerance_in_slacks * slack
  if tolerance is some(given) and given < finest { fail :tolerance_too_fine(finest) }

  Precision { tolerance: tolerance else max(distance / 1e6, finest), slack }
}

// Returns the length of a piece or a gap that's too small to matter to the caller.
pub fn Precision.sliver(self) -> F64 { @tolerance / 8.0 }

// Returns a number that no coordinate or length in the path exceeds.
fn size_of(curves: [Curve]) -> F64 {
  claim result >= smallest

  var size = smallest
  for curve in curves {
    size = size.max_ignoring_nan(curve.start.max_abs_component() + curve.length)
  }

  size
}
