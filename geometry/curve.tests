import math { pi }
import ./plane { point }

fn is_at(actual: Point, x: F64, y: F64) -> Bool { distance(actual, point(x, y)) < 1e-12 }

// The top half of the unit circle, counterclockwise.
fn dome() -> Curve { Curve.between(point(1, 0), point(-1, 0), pi) }

test "an arc is the same whether it's given by its ends or by its center" {
  arc = each(dome(), Curve.around(point(1, 0), point(0, 0), pi))
  expect is_at(arc.middle(), 0, 1) and is_at(arc.end, -1, 0)
  expect is_at(arc.heading, 0, 1) and is_at(arc.heading_at(arc.length), 0, -1)
  expect arc.length.is_near(pi, 1e-12)
}

test "a negative sweep goes clockwise" {
  expect is_at(Curve.between(point(1, 0), point(-1, 0), -pi).middle(), 0, -1)
  expect is_at(Curve.around(point(1, 0), point(0, 0), -pi).middle(), 0, -1)
}

test "the nearest point is beside the curve, or else at an end" {
  line = Curve.between(point(0, 0), point(4, 0), 0)
  expect line.distance_to(point(1, -2)) == 2.0 and line.distance_to(point(7, 4)) == 5.0
  expect dome().distance_to(point(0, 3)).is_near(2, 1e-12)
  expect dome().distance_to(point(0, 0)).is_near(1, 1e-12)
  expect dome().nearest_position(point(0.1, -3)) == 0.0
  expect dome().nearest_position(point(-0.1, -3)) == dome().length
}

test "the farthest point is across the center, or else at an end" {
  expect dome().stays_within(2.01, point(0, -1)) and not dome().stays_within(1.99, point(0, -1))
  expect dome().stays_within(1.42, point(0, 1)) and not dome().stays_within(1.41, point(0, 1))

  line = Curve.between(point(0, 0), point(4, 0), 0)
  x = each(1.0, 3.0)
  expect line.stays_within(3, point(x, 0)) and not line.stays_within(2.99, point(x, 0))
}

test "a nearly straight arc keeps its precision" {
  arc = Curve.between(point(0, 0), point(8, 0), 1e-11)
  expect arc.middle().y.is_near(-1e-11, 1e-20)
  expect arc.distance_to(point(4, 1)).is_near(1.0 + 1e-11, 1e-15)
}

test "shifting an arc changes its radius, until there's none left" {
  wider = dome().shifted(-2) else panic("it grows")
  expect is_at(wider.start, 3, 0) and is_at(wider.middle(), 0, 3) and is_at(wider.end, -3, 0)
  expect dome().shifted(0.75) is some(tighter) and is_at(tighter.middle(), 0, 0.25)
  expect dome().shifted(each(1.0, 1.5)) is none
}

test "a stretch of a curve follows it" {
  part = dome().between_positions(pi / 2.0, pi)
  expect is_at(part.start, 0, 1) and is_at(part.point_at(part.length), -1, 0)
}

fn are_near(actual: [F64], expected: [F64]) -> Bool {
  actual.size == expected.size and expected.all(x => actual.any(y => y.is_near(x, 1e-12)))
}

test "lines and arcs cross each other where they should" {
  level = Curve.between(point(-2, 0.5), point(2, 0.5), 0)
  expect are_near(level.crossings(Curve.between(point(1, 7), point(1, 8), 0)), [3.0])
  expect are_near(level.crossings(dome()), [2.0 - 0.75.sqrt(), 2.0 + 0.75.sqrt()])
  expect are_near(dome().crossings(level), [pi / 6.0, 5.0 * pi / 6.0])
  expect are_near(dome().crossings(Curve.around(point(2, 0), point(1, 0), -1)), [pi / 3.0])
}

test "parallel lines never cross" {
  line = Curve.between(point(0, 0), point(4, 0), 0)
  y = each(0.0, 1.0)
  expect line.crossings(Curve.between(point(1, y), point(2, y), 0)) == []
}

test "a tiny circle is found on a long line" {
  line = Curve.between(point(-100, 0), point(100, 0), 0)
  speck = Curve.around(point(0, 1e-9), point(0, 0), 1)
  expect are_near(line.crossings(speck), [100.0 - 1e-9, 100.0 + 1e-9])
}
