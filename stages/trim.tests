import math { pi }
import ../geometry/plane { Point, distance, point }
import ./input { Path, Segment, Side }
import ./shift { shift }

fn trimmed(segments: [Segment], side: Side, by: F64) -> List<Fragment> {
  request = Request(Path { start: point(0, 0), segments }, side, by, none)
  trim(shift(request), request)
}

fn spans(fragment: Fragment, start: Point, end: Point) -> Bool {
  distance(fragment.curve.start, start) < 1e-9 and distance(fragment.curve.end, end) < 1e-9
}

test "the pieces at an inner corner are cut where they cross" {
  [first, second] =
    trimmed([:line_to(point(4, 0)), :line_to(point(4, 4))], :left, 1) else panic("two")
  expect spans(first, point(0, 1), point(3, 1)) and spans(second, point(3, 1), point(3, 4))
}

test "nothing is cut from the outside of a bend" {
  fragments =
    trimmed([:line_to(point(4, 0)), :arc_to(point(4, 4), pi), :line_to(point(0, 9))], :right, 1)
  expect fragments.first()?.curve.length == 4.0 and fragments.size == 3
}

test "a passage survives if it's twice the distance wide, and not if it's less" {
  slot: List<Segment> = [:line_to(point(9, 0)), :line_to(point(9, 2)), :line_to(point(0, 2))]
  fragments = trimmed(slot, :left, 1)
  expect fragments.first() is some(going) and spans(going, point(0, 1), point(8, 1))
  expect fragments.last() is some(coming) and spans(coming, point(8, 1), point(0, 1))
  expect trimmed(slot, :left, 1.000001).is_empty()
}

test "the path's end cuts a piece that it comes near, though nothing crosses there" {
  hook: List<Segment> = [
    :line_to(point(20, 0)),
    :line_to(point(20, 20)),
    :line_to(point(10, 20)),
    :line_to(point(10, 8)),
  ]
  floor = trimmed(hook, :left, 5).filter(fragment => fragment.origin == :segment(0))
  expect floor.size == 2
  expect spans(floor[0], point(0, 5), point(6, 5)) and spans(floor[1], point(14, 5), point(15, 5))
}
