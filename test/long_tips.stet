// Offsets paths whose thin tips are far too long, or too many, to follow carelessly.

import math { pi }
import parallels { Path, Point, Side, offset, point }
import ../tests/tracks { through }

// Returns a point that's off the x axis by as much as 3 decimals could leave it.
fn rough(x: F64, seed: Int) -> Point { point(x, 0.0005 * F64(seed * seed).sin()) }

fn check(path: Path, side: Side, length: F64, allowance: F64) {
  [run] = offset(path, side, 1, 0.01).runs else panic("not one run on the {side}")
  if not run.length().is_near(length, allowance) { panic("the {side} is {run.length()} long") }
}

fn main() {
  // The two ways have 50,000 segments each, and cross at about every other one.
  slit = List.filled_by(100_001, index => rough(F64(50_000 - (index - 50_000).abs()), index))
  path = through([point(0, -10)] + slit + [point(0, 10)])
  check(path, :left, 20, 0.01)
  check(path, :right, 100_016.0 + pi, 0.1)

  // Each corner is a tip, whose ways stay together to one of the path's ends.
  passes = through(List.filled_by(2000, index => rough(F64(index % 2 * 10), index)))
  began = Clock.monotonic()
  if offset(passes, :left, 1, 0.01).runs.is_empty() { panic("the passes have no offset") }
  if Clock.monotonic() - began > 40s { panic("the passes took far too long") }
}
