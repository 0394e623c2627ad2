import math { tau }
import ../tests/drawing { circle, plate, polyline, rectangle }
import ../tests/paths { arc, from_origin }
import ./input { Path }
import ./outline { closed_curves_of, edges_of }
import ./precision { Precision }
import ./thin/stops { Budget }

fn sides(outlines: [Path]) -> List<Side> {
  precision = Precision { tolerance: 0.008, slack: 1e-11 }
  curves = outlines.map(path => edges_of(closed_curves_of(path), precision).map(edge => edge.curve))
  request = Request.around(curves, :left, 1, precision)
  region_sides(Marks(request, Budget()), request)
}

test "the region is inside a lone outline, whichever way that goes" {
  expect sides([plate()]) == [:left] and sides([circle(0, 0, 1, -tau)]) == [:right]
  expect sides([from_origin([arc(9, 0, each(0.0006, 1.0, 3.9))])]) == [:left]
  expect sides([from_origin([arc(9, 0, 1), arc(0, 0, -2)])]) == [:right]
}

test "an outline within another is a hole, and one within that is solid again" {
  expect sides([circle(50, 30, 5), plate(), circle(200, 30, 5), circle(50, 30, 9)])
    == [:left, :left, :left, :right]
}

test "holes are told from islands, though their corners and edges line up" {
  var shapes = List<Path>(), wanted = List<Side>()
  for column in -5..25 {
    for row in -5..17 {
      (x, y) = (F64(5 * column + 1), F64(5 * row + 2))
      shapes.push(match (column + row * row).floor_mod(4) {
        0 => circle(x + 1.0, y, 1)
        1 => circle(x + 1.0, y + 1.0, 1)
        else => rectangle(x, y, x + 2.0, y + 2.0)
      })

      wanted.push(if 0 <= column < 20 and 0 <= row < 12 { :right } else { :left })
    }
  }

  expect sides(shapes + [plate()]) == wanted + [Side.left]
}

test "a long thin tip whose ways cross doesn't turn a small part inside out" {
  pin = polyline([(0, 100), (-0.0004, 0), (0.1, 0), (0, -0.1), (-0.1, 0), (0.0004, 0)])
  expect sides([pin]) == [:right]
}
