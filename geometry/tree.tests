import random { Rng }
import ./curve { Curve }

fn random_curve(edit rng: Rng) -> Curve {
  start = point(rng.float(), rng.float()) * 40.0
  sweep = if rng.chance(0.5) { 0.0 } else { rng.float() * 10.0 - 5.0 }
  Curve.between(start, start + point(rng.normal(), rng.normal()), sweep)
}

test "a search finds each curve that's near, once, and few that aren't" {
  var rng = random.new(each(0..5))
  curves = List.filled_by(200, _ => random_curve(edit rng))
  tree = Tree(curves.map(Bounds.of))
  var total = 0
  for target in curves {
    found = tree.near(Bounds.of(target), 1)
    expect Set.of(found).size == found.size
    total += found.size
    for index, curve in curves {
      for step in 0..=8 {
        if target.distance_to(curve.point_at(curve.length * F64(step) / 8.0)) < 1.0 {
          expect found.has(index)
        }
      }
    }
  }

  expect total < 200 * 10
}

test "a tree can be empty, or hold one thing many times" {
  same = Bounds.of(Curve.between(point(0, 0), point(1, 1), 0))
  count = each(0, 1, 2, 1000)
  expect Tree(List.filled(count, same)).near(same, 0.1).size == count
}
