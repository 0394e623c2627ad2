import ../../tests/drawing { polyline }
import ./tips { tips_of }

// A spike to the right, along which the path goes to and fro 60 times.
fn worn_spike() -> Request {
  passes = List.filled_by(60, at => (if at % 2 == 0 { 9.0 } else { 1.0 }, 0.0))
  Request(polyline([(0.0, -5.0), (0.0, 0.0)] + passes + [(0.0, 0.0), (0.0, 5.0)]), :left, 1, 0.01)
}

test "a stop's corners are passed over only when the budget runs out, and the first tips are kept" {
  (all, some_of) = (tips_of(worn_spike(), Budget()).found, tips_of(worn_spike(), Budget(0)).found)
  expect all.size > most_ways_at_corner >= some_of.size > 0
  expect some_of == all[..some_of.size]
}
