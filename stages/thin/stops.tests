import parallels { SegmentId, point }
import ../../tests/drawing { polyline, signed_lengths }
import ../../tests/tracks { stop_at, through }
import ./tips { tips_of }

// A spike to the right, along which the path goes to and fro 60 times.
fn worn_spike() -> Request {
  passes = List.filled_by(60, at => (if at % 2 == 0 { 9.0 } else { 1.0 }, 0.0))
  Request(polyline([(0.0, -5.0), (0.0, 0.0)] + passes + [(0.0, 0.0), (0.0, 5.0)]), :left, 1, 0.01)
}

test "a stop's corners are passed over only when the budget runs out, and the first tips are kept" {
  (all, some_of) = (tips_of(worn_spike(), Budget()).found, tips_of(worn_spike(), Budget(0)).found)
  expect all.size > most_ways_at_corner >= some_of.size > 0
  expect some_of == all[..some_of.size]
}

// The first stop is long enough that corners are passed over in the second.
test "a touch is allowed in a tip that the budget passed over, and refused outside any tip" {
  set_time_limit(120s)
  stops = stop_at(point(0, 0), 0.015, 0, 1000) + stop_at(point(10, 0), 0.012, 7200, 7300)
  edge = [point(-50, 0)] + stops + [point(50, 0)]
  expect signed_lengths([through(edge + [point(0, -50)])], :grow, 2, 0.1) is [grown]
    and grown.is_near(254, 0.1)

  crossed = through(edge + [point(30, 9), point(0, -50)])
  expect signed_lengths([crossed], :grow, 2, 0.1) fails :contact(
    SegmentId { segment: 1100, .. },
    SegmentId { segment: 1102, .. },
  )
}
