// Offsets tracks that stand still for a long time, at a tolerance that covers their jitter.

import parallels { Offset, Point, offset, offset_region, point }
import ../tests/tracks { stop_at, through }

fn timed(track: [Point], tolerance: F64?) -> (Offset, Duration) {
  began = Clock.monotonic()
  result = offset(through(track), :left, 2, tolerance)
  (result, Clock.monotonic() - began)
}

fn gap_to(track: [Point], at: Point) -> F64 {
  var least = F64.infinity()
  for index in 1..track.size {
    (start, along) = (track[index - 1], track[index] - track[index - 1])
    part = ((at - start).dot(along) / along.length_squared()).clamp(0.0, 1.0)
    least = min(least, (start + along * part - at).length())
  }

  least
}

// The time goes by the default tolerance's, so that the machine's speed doesn't matter.
fn check(track: [Point], tolerance: F64, usual: Duration) -> Offset {
  (result, took) = timed(track, tolerance)
  if took > usual * 6 { panic("at {tolerance} it took {took}, against {usual}") }

  for piece in result.runs.flat_map(run => run.pieces) {
    for tenths in 0..=10 {
      gap = gap_to(track, piece.point_at(F64(tenths) / 10.0))
      if not gap.is_near(2, tolerance) { panic("{piece.origin} is {gap} from the track") }
    }
  }

  result
}

fn main() {
  // A stop may come anywhere, even at the tip of a spike, and the tolerance may cover any part of
  // it.
  (still, west) = (stop_at(point(0, 0), 0.02, 0, 6000), point(-50, 0))
  spike = [point(-50, -50), west] + still + [west, point(-50, 50)]
  for other in [still + [west], [west] + still, spike] {
    usual = timed(other, none).1
    for tolerance in [0.03, 0.1, 0.2] { _ = check(other, tolerance, usual) }
  }

  track = [point(-50, 0)] + stop_at(point(0, 0), 0.02, 0, 15_000) + [point(50, 0)]
  runs = check(track, 0.1, timed(track, none).1).runs
  if not runs.any(run => (run.pieces[0].start - point(-50, 2)).length() < 0.1) {
    panic("no run starts beside the track's start")
  }

  if not runs.any(run => (run.pieces[run.pieces.size - 1].end - point(50, 2)).length() < 0.1) {
    panic("no run ends beside the track's end")
  }

  // An outline's segments there are each checked against all the others, which is quadratic.
  began = Clock.monotonic()
  outline = through([west] + still + [point(50, 0), point(0, -50)])
  [grown] = offset_region([outline], :grow, 2, 0.1).runs else panic("the outline has no single run")
  if not grown.length().is_near(254, 0.1) { panic("its run is {grown.length()} long") }
  if Clock.monotonic() - began > 30s { panic("the outline took far too long") }
}
