// Asks for far too many pointed corners to compare each with every segment, or with every other.

import math { pi }
import parallels { offset, offset_region, point }
import ../tests/tracks { through }

fn check(lengths: [F64], count: Int, total: F64) {
  if lengths.size != count or not lengths.sum().is_near(total, 0.01) {
    panic("{lengths.size} runs are {lengths.sum()} long")
  }
}

fn main() {
  began = Clock.monotonic()

  // Each outer corner adds as much as an inner one takes, and there's one more of them.
  zigzag = through(List.filled_by(100_001, at => point(F64(at), F64(at % 2)) * 10.0))
  runs = offset(zigzag, :left, 1, corners: :pointed).runs
  check(runs.map(run => run.length()), 1, 1e6 * 2.0.sqrt() + 2.0)

  // The squares lie along a diagonal, where each pair of facing corners has to stay round.
  squares = List.filled_by(25_000, at => {
    low = point(11.8, 11.8) * F64(at)
    through([point(0, 0), point(10, 0), point(10, 10), point(0, 10)].map(corner => low + corner))
  })

  grown = offset_region(squares, :grow, 1, corners: :pointed).runs
  check(grown.map(run => run.length()), 25_000, 25_000.0 * 48.0 - 24_999.0 * (4.0 - pi))

  if Clock.monotonic() - began > 40s { panic("it took far too long") }
}
