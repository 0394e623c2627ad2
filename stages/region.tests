import math { pi, tau }
import ../geometry/plane { point }
import ../tests/drawing { circle, plate, polyline, rectangle }
import ../tests/paths { arc, from_origin, line }

fn refusal(outlines: [Path], distance: F64 = 1.0, tolerance: F64? = 0.008) -> Text? {
  _ = Region(outlines, :grow, distance, tolerance) catch problem { return "{problem}" }
  none
}

fn is_in_contact(outlines: [Path]) -> Bool {
  refusal(outlines) is some(reason) and reason.contains("crosses or touches")
}

test "outlines that cross are refused, with a pair of segments that do" {
  distance = each(0.0, 3.0)
  expect refusal([polyline([(0, 0), (10, 10), (10, 0), (0, 10)])], distance, none)
    == "segment 0 of outline 0 crosses or touches segment 2 of outline 0"
  expect refusal([plate(), circle(50, 5, 10)], distance, none)
    == "segment 0 of outline 0 crosses or touches segment 0 of outline 1"
  expect refusal([circle(0, 30, 10), plate()], distance, none)
    == "segment 0 of outline 0 crosses or touches segment 3 of outline 1"
}

test "an outline that's given twice is refused" {
  outline = each(plate(), circle(1, 2, 3))
  expect Region([outline, outline], :grow, 3, none) fails :contact(
    SegmentId { outline: 0, .. },
    SegmentId { outline: 1, .. },
  )
}

test "a touch is refused, and a miss by an eighth of the tolerance isn't" {
  miss = each(0.0, 0.001)
  outlines: List<Path> = each(
    [plate(), circle(50, 10.0 + miss, 10)],
    [plate(), polyline([(50, miss), (60, 9), (40, 9)])],
    [plate(), rectangle(100.0 + miss, 60, 120, 70)],
    [circle(0, 0, 5), circle(0, 2.0 - miss, 3)],
    [polyline([(0, 0), (9, 0), (9, 9), (4, miss), (0, 9)])],
  )

  expect if miss == 0.0 { is_in_contact(outlines) } else { refusal(outlines) == none }
}

test "a touch counts even at a point that's merged into the one before" {
  expect is_in_contact([plate(), polyline([(40, 9), (50, 0.0009), (50, 0), (60, 9)])])
}

test "neighbors may meet at a cusp, at both ends, or at a point that wobbles" {
  expect refusal([from_origin([line(9, 0), arc(0, 9, -1)])]) == none
  expect refusal([from_origin([arc(9, 0, 2)])]) == none
  expect refusal([from_origin([arc(9, 0, 2), arc(0, 0, 2)])]) == none
  expect refusal([polyline([(-0.0003, 0), (9, 0), (0, 9), (0, -0.0003)])]) == none
}

test "neighbors that meet anywhere but at their corner are refused" {
  expect is_in_contact([from_origin([line(9, 0), :arc_around(point(7, 0), -1.5 * pi)])])
  expect is_in_contact([from_origin([line(9, 0)])])
  expect is_in_contact([from_origin([arc(9, 0, 2), arc(0, 0, -2)])])

  (y, sweep) = each((-3.0, -tau), (3.0, tau), (3.0, -tau), (2.0, -tau))
  expect is_in_contact([
    from_origin([:arc_around(point(0, 3), tau), :arc_around(point(0, y), sweep)]),
  ])
}

test "two circles that meet in a pair of cusps are refused, wherever they lie" {
  center = point(F64(each(-3..=3)), F64(each(1..=3)))
  expect is_in_contact([from_origin([:arc_around(center, tau), :arc_around(-center, tau)])])
}

fn spiked(x: F64) -> Path {
  polyline([(0, 10), (-x, 0), (10, 0), (10, -10), (-10, -10), (-10, 0), (x, 0)])
}

test "a thin tip's ways may touch or cross, and a wider one's may not" {
  expect refusal([spiked(each(-0.0001, 0.0, 0.0004))]) == none
  expect refusal([from_origin([:arc_around(point(1, 3), tau), line(0, -9)])]) == none
  expect is_in_contact([spiked(0.0006)])
}

test "a thin tip may not cross anything else" {
  expect is_in_contact([spiked(0), circle(0, 10, 1)])
  expect is_in_contact([polyline([(0, 0), (5, 0), (5, 12), (5, 0), (9, 0), (9, 9), (0, 9)])])
}

test "a step backward along the outline is refused" {
  expect is_in_contact([polyline([(0, 0), (10, 0), (6, 0), (15, 0), (15, 9)])])
}

test "an outline that counts as a point is refused" {
  speck = each(polyline([(5, 5)]), polyline([(5, 5), (5, 5.0009)]), circle(5, 5, 0.0004))
  expect refusal([plate(), speck]) == "outline 1 is only a point"
}

test "a bad number is refused, with its outline if it has one" {
  expect refusal([plate(), polyline([(1, 1), (2, 1), (F64.nan(), 0)])])
    == "in outline 1, segment 1 needs coordinates from -1e100 to 1e100"
  expect Region([polyline([(1e101, 0)])], :grow, 1, none) fails :bad_outline(0, :bad_start)
  expect Region([from_origin([arc(1, 0, 5)])], :grow, 1, none) fails :bad_outline(0, :bad_sweep(0))
  expect refusal([], -1) == "the distance has to be from 0 to 1e100"
  expect Region([], :grow, 1, 0.0) fails :bad_number(:bad_tolerance)
  expect Region([plate(), circle(1e12, 0, 9)], :grow, 1, 0.01) fails :bad_number(
    :tolerance_too_fine(_)
  )
}
