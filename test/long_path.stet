// Offsets a path that's far too long for comparing every piece with every segment.

import math { pi }
import parallels { Path, Segment, offset, point }

const teeth = 25_000

fn main() {
  // Each tooth is 3 wide, with a slot of 1 beside it that's too narrow to enter.
  var segments = List<Segment>()
  for tooth in 0..teeth {
    x = F64(tooth * 4)
    for (across, up) in [(3.0, 0.0), (3.0, -9.0), (4.0, -9.0), (4.0, 0.0)] {
      segments.push(:line_to(point(x + across, up)))
    }
  }

  segments.push(:line_to(point(F64(teeth * 4 + 3), 0)))
  [run] = offset(Path { start: point(0, 0), segments }, :left, 1).runs else panic("not one run")

  // Two arcs of 30 degrees dip into each slot.
  if run.pieces.size != teeth * 3 + 1 { panic("it has {run.pieces.size} pieces") }
  if not run.length().is_near(F64(teeth) * (3.0 + pi / 3.0) + 3.0, 1e-3) {
    panic("it's {run.length()} long")
  }
}
