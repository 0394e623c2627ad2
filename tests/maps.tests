// Offsets that are tiny beside their coordinates, as they are on a map.

import math { pi, tau }
import parallels { Path, Point, Segment, offset, offset_region, point }
import ./strokes { step }

const center = point(500_000, 4_000_000)

// Lines around the center, from one angle to another.
fn chords(count: Int, radius: F64, from: F64, sweep: F64) -> Path {
  Path {
    start: step(center, from, radius),
    segments: List.filled_by(count, at => {
      Segment.line_to(
        step(center, from + (sweep * F64(at + 1) / F64(count)).floor_mod(tau), radius)
      )
    }),
  }
}

test "a finely drawn circle keeps the small run at its center" {
  set_time_limit(120s)
  (circle, tolerance) = (chords(10_000, 100, 0, tau), each(none, 0.001, 0.1))
  allowance = tolerance else 0.0005
  expect offset_region([circle], :shrink, 99.9, tolerance).runs is [shrunk]
    and shrunk.length().is_near(0.628, allowance)
  expect offset(circle, :left, 99.9, tolerance).runs is [run]
    and run.is_closed
    and run.length().is_near(0.628, allowance)
}

test "so does a larger and finer one" {
  set_time_limit(120s)
  expect offset_region([chords(40_000, 1000, 0, tau)], :shrink, 999).runs is [run]
    and run.length().is_near(6.283, 0.001)
}
