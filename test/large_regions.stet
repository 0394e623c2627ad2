// Grows and shrinks regions that are far too large for comparing every segment with every other.

import math { pi, tau }
import parallels { Path, Resize, offset_region, point }
import ../tests/tracks { through }

fn check(outlines: [Path], resize: Resize, count: Int, length: F64, tolerance: F64? = none) {
  began = Clock.monotonic()
  runs = offset_region(outlines, resize, 1, tolerance).runs
  if Clock.monotonic() - began > 20s { panic("it took far too long") }

  total = runs.sum(run => run.length())
  if runs.size != count or not total.is_near(length, 0.01) {
    panic("{runs.size} runs are {total} long")
  }
}

fn main() {
  // Each of 25,000 teeth is 3 wide, with a slot of 1 beside it that's too narrow to enter.
  teeth = List.filled_by(100_000, at => {
    point(F64(at / 4 * 4), 0) + [point(3, 0), point(3, -9), point(4, -9), point(4, 0)][at % 4]
  })

  comb = through(teeth + [point(100_003, 0), point(100_003, -20), point(0, -20), point(0, 0)])
  check([comb], :grow, 1, 25_000.0 * (3.0 + pi / 3.0) + 100_046.0 + tau)

  // Hundreds of its points at a time are merged into one.
  fine =
    List.filled_by(100_000, at => point((F64(at) * tau / 1e5).cos(), (F64(at) * tau / 1e5).sin()))
  check([through(fine)], :grow, 1, 2.0 * tau, 0.1)

  for columns in [100, 10_000] {
    far = point(F64(columns), F64(10_000 / columns)) * 10.0
    edge = through([point(0, 0), point(far.x, 0), far, point(0, far.y)])
    holes = List.filled_by(10_000, at => {
      center = point(F64(at % columns), F64(at / columns)) * 10.0 + point(5, 5)
      Path { start: center + point(2, 0), segments: [:arc_around(center, tau)] }
    })

    check(holes + [edge], :grow, 10_001, 2.0 * (far.x + far.y) + 10_001.0 * tau)
    check(holes + [edge], :shrink, 10_001, 2.0 * (far.x + far.y) - 8.0 + 30_000.0 * tau)
  }
}
