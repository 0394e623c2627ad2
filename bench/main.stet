// Times the offsets of some long paths and regions. Its argument is the number of segments in each.

import math { pi, tau }
import parallels { Corners, Path, Point, Resize, Segment, Side, offset, offset_region, point }
import random

fn traced(count: Int, place: fn(F64) -> Point) -> Path {
  Path {
    start: place(0.0),
    segments: List.filled_by(count, index => Segment.line_to(place(F64(index + 1)))),
  }
}

fn polar(radius: F64, angle: F64) -> Point { point(angle.cos(), angle.sin()) * radius }

fn wander(count: Int) -> Path {
  var rng = random.new(1), pen = point(0, 0), segments = List<Segment>()
  for _ in 0..count {
    pen += point(rng.normal(), rng.normal())
    segments.push(:arc_to(pen, rng.float() * 4.0 - 2.0))
  }

  Path { start: point(0, 0), segments }
}

fn time(name: Str, path: Path, distance: F64) {
  for side in Side.all {
    for corners in Corners.all {
      began = Clock.monotonic()
      result = offset(path, side, distance, corners: corners)
      took = Clock.monotonic() - began
      report("{name}, {side}, {corners}", result.runs.map(run => run.pieces.size), took)
    }
  }
}

fn time_region(name: Str, outlines: [Path], distance: F64) {
  for resize in Resize.all {
    for corners in Corners.all {
      began = Clock.monotonic()
      result = offset_region(outlines, resize, distance, corners: corners)
      took = Clock.monotonic() - began
      report("{name}, {resize}, {corners}", result.runs.map(run => run.pieces.size), took)
    }
  }
}

fn report(name: Str, run_sizes: [Int], took: Duration) {
  Console.print("{name}: {run_sizes.size} runs, {run_sizes.sum()} pieces, {took.ms()} ms")
  _ = Stdout.flush()
}

// Squares on every other cell of a board, with each corner's point crossing a neighbor's.
fn checkers(count: Int) -> List<Path> {
  columns = count.isqrt()
  List.filled_by(count, at => {
    low = point(F64(at % columns * 2 + at / columns % 2), F64(at / columns)) * 11.8
    corners = [point(10, 0), point(10, 10), point(0, 10)]
    Path { start: low, segments: corners.map(end => Segment.line_to(low + end)) }
  })
}

fn sheet(holes: Int, columns: Int) -> List<Path> {
  far = point(F64(columns), F64(holes.ceil_div(columns))) * 10.0
  corners = [point(far.x, 0), far, point(0, far.y)]
  edge = Path { start: point(0, 0), segments: corners.map(end => Segment.line_to(end)) }
  [edge] + List.filled_by(holes, at => {
    center = point(F64(at % columns), F64(at / columns)) * 10.0 + point(5, 5)
    Path { start: center + point(3, 0), segments: [:arc_around(center, tau)] }
  })
}

fn main() -> u8 {
  count = Env.args().first()?.to_int() else 0
  if count < 1 {
    Log.line("give the number of segments")
    return 2
  }

  n = F64(count)
  time("long road", traced(count, i => point(i, 40.0 * (i / 50.0).sin())), 3.5)
  time("finely drawn waves", traced(count, i => point(i / n * 30.0, 3.0 * (i / n * 30.0).sin())), 1)
  time(
    "shaky line",
    traced(count, i => point(i, i) / 100.0 + polar(0.02, (i * i).floor_mod(tau))),
    2,
  )
  time("spiral", traced(count, i => polar(i.sqrt(), i.sqrt() * 2.0)), 1)
  time(
    "hatching",
    traced(count, i => point(i, 0) + point(500, 500) * (i / 2.0).floor().floor_mod(2)),
    0.2,
  )
  time("zigzag", traced(count, i => point(i, i.floor_mod(2)) * 10.0), 1)
  time("wandering arcs", wander(count), 0.3)
  time("half circle, near its center", traced(count, i => polar(10, i / n * pi)), 9.99)
  time_region(
    "gear",
    [traced(count, i => polar(n / 6.0 + 40.0 * (i / 50.0).sin(), -i / (n + 1.0) * tau))],
    3.5,
  )
  time_region("square sheet of holes", sheet(count, count.isqrt()), 1)
  time_region("one row of holes", sheet(count, count), 1)
  time_region("checkers", checkers(count.ceil_div(4)), 1)
  0
}
