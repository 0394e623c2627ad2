// Grown and shrunk regions of generated outlines, judged by the model.

import math { tau }
import parallels { Path, RegionOffset, Resize, offset_region, point }
import random { Rng }
import ./drawing { polyline, rectangle }
import ./needles { needle }
import ./outlines {
  accepted, blob, folded_hairline, jittered, redrawn, tile, toothed_band, with_spikes,
}
import ./paths {
  any_distance, any_tolerance, between, line, on_a_map, rough_line, turned, with_decimals,
}
import ./region_model { approaches, broken_region_rule, closed_strokes_of, surely_touch }
import ./strokes { step }
import ./tracks { through }

const cases = 300

fn fault(paths: [Path], distance: F64, tolerance: F64? = none) -> Text? {
  if paths.is_empty() { return none }

  for resize in Resize.all {
    case = "{resize} by {distance} within {tolerance else 0.0} of {paths}"
    result = offset_region(paths, resize, distance, tolerance) catch problem {
      return "{problem}: {case}"
    }

    if broken_region_rule(paths, resize, distance, tolerance, result) is some(rule) {
      return "{rule}: {case}"
    }
  }

  none
}

fn blobs_or_tiles(edit rng: Rng, count: Int) -> List<Path> {
  is_on_grid = rng.chance(0.5)
  List.filled_by(count, _ => if is_on_grid { tile(edit rng) } else { blob(edit rng) })
}

fn are_alike(a: RegionOffset, b: RegionOffset, allowance: F64) -> Bool {
  a.runs.size == b.runs.size
    and a.runs.sum(run => run.length()).is_near(b.runs.sum(run => run.length()), allowance)
}

test "outlines that touch are refused, and the segments that are named do touch" {
  var rng = random.new(1)
  for _ in 0..5 * cases {
    paths = blobs_or_tiles(edit rng, rng.between(1, 2))
    _ = offset_region(paths, :grow, 1) catch problem {
      match problem {
        :contact(a, b) => {
          (one, other) = (
            closed_strokes_of(paths[a.outline])[a.segment],
            closed_strokes_of(paths[b.outline])[b.segment],
          )
          nearest = approaches(one, other) + approaches(other, one)
          expect a != b and nearest.any(at => one.gap_to(at) + other.gap_to(at) < 1e-6 / 8.0)
        }
        else => expect problem is :only_a_point(outline) and paths[outline].segments.is_empty()
      }

      continue
    }

    expect not surely_touch(paths)
  }
}

test "every rule holds around blobs, with holes and islands" {
  var rng = random.new(2)
  for _ in 0..cases {
    expect fault(accepted(List.filled_by(8, _ => blob(edit rng))), any_distance(edit rng)) == none
  }
}

test "every rule holds around shapes on a grid, which may be turned, or be on a map" {
  var rng = random.new(3)
  for _ in 0..cases {
    angle = if rng.chance(0.5) { 0.0 } else { tau * rng.float() }
    tiles = accepted(List.filled_by(8, _ => tile(edit rng))).map(path => turned(path, angle))
    paths = if rng.chance(0.3) { tiles.map(on_a_map) } else { tiles }
    expect fault(accepted(paths, 3e-6), F64(rng.between(1, 4)) / 2.0) == none
  }
}

test "every rule holds around shapes that only just miss their ties" {
  var rng = random.new(4)
  for _ in 0..cases {
    jitter = 0.1.powi(rng.between(3, 15))
    tiles = accepted(List.filled_by(8, _ => tile(edit rng)))
    paths = accepted(tiles.map(path => jittered(edit rng, path, jitter)), 1e-6)
    expect fault(paths, F64(rng.between(1, 4)) / 2.0, 1e-6) == none
  }
}

test "every rule holds for regions at any tolerance" {
  var rng = random.new(5)
  for _ in 0..cases {
    tolerance = any_tolerance(edit rng)
    paths = accepted(blobs_or_tiles(edit rng, 6), tolerance)
    expect fault(paths, any_distance(edit rng), tolerance) == none
  }
}

test "every rule holds at distances far smaller than the outlines, or larger" {
  var rng = random.new(6)
  for _ in 0..cases {
    paths = accepted(List.filled_by(4, _ => blob(edit rng)))
    expect fault(paths, 10.0.pow(between(edit rng, -14, 1.5))) == none
  }
}

test "every rule holds around spikes and slits, even if they fold or the distance is tiny" {
  var rng = random.new(7)
  for _ in 0..cases {
    tolerance = 0.1.pow(between(edit rng, 2, 6))
    distance = if rng.chance(0.8) {
      any_distance(edit rng)
    } else {
      tolerance * 0.001.pow(rng.float())
    }

    exact = with_spikes(edit rng, blob(edit rng), [0.0, 0.2][rng.below(2)])
    drawn = jittered(edit rng, exact, tolerance * [0.0, 1e-4, 0.05][rng.below(3)])
    expect fault(accepted([drawn, blob(edit rng)], tolerance), distance, tolerance) == none
  }
}

test "runs lie on the side that was asked for, however much of an outline is thin tips" {
  var rng = random.new(13)
  is_toothed = each(true, false)
  for _ in 0..if is_toothed { cases / 6 } else { cases } {
    tolerance = 0.1.pow(between(edit rng, 1.5, 3))
    width = tolerance / 8.0
    shape = if is_toothed {
      toothed_band(edit rng, width)
    } else {
      folded_hairline(edit rng, width)
    }

    outline = redrawn(edit rng, shape)
    paths: List<Path> = if rng.chance(0.7) {
      [outline]
    } else {
      [outline, rectangle(-30, -30, 30, 30)]
    }

    distance = tolerance * 10.0.pow(between(edit rng, 0, 2))
    expect fault(accepted(paths, tolerance), distance, tolerance) == none
  }
}

test "a rough edge gives one run at every scale of roughness, wherever the outline starts" {
  var rng = random.new(8)
  for _ in 0..cases {
    rough = rough_line(edit rng)
    outline = redrawn(edit rng, Path { ..rough, segments: rough.segments + [line(10, -9)] })
    expect Resize.all.all(resize => offset_region([outline], resize, 1).runs.size == 1)
  }
}

test "the outlines' direction, order and starting corners don't matter" {
  var rng = random.new(9)
  for _ in 0..3 * cases {
    (paths, distance) = (accepted(blobs_or_tiles(edit rng, 8)), any_distance(edit rng))
    var others = paths.map(path => redrawn(edit rng, path))
    rng.shuffle(edit others)
    for resize in Resize.all {
      (one, other) =
        (offset_region(paths, resize, distance), offset_region(others, resize, distance))
      expect are_alike(one, other, 1e-4)
    }
  }
}

// The careful drawing is offset so finely that its tip is taken as it's drawn.
test "a thin tip is accepted, and has the offset of one whose ways don't quite touch" {
  var rng = random.new(10)
  for _ in 0..2 * cases {
    (tolerance, distance) = (0.1.pow(between(edit rng, 2, 4)), between(edit rng, 0.05, 2))
    paths = needle(edit rng, tolerance / 8.0)
    drawn = redrawn(edit rng, paths.drawn)
    for resize in Resize.all {
      meant = offset_region([paths.meant], resize, distance, 1e-9) catch :contact(_, _) { break }
      expect are_alike(meant, offset_region([drawn], resize, distance, tolerance), 10.0 * tolerance)
    }
  }
}

test "a finely drawn taper is accepted at 3 decimals, at any angle and from any start" {
  var rng = random.new(12)
  angles = List.filled_by(315, index => F64(index) / 314.0 * tau / 4.0)
  taper = polyline([(-10.0, 0.0)] + angles.map(a => (-10.0 * a.sin(), 10.0 - 10.0 * a.cos())))
  for _ in 0..cases / 3 {
    angle = tau * rng.float()
    rounded = redrawn(edit rng, with_decimals(turned(taper, angle), 3))
    expect Resize.all.all(resize => {
      are_alike(offset_region([taper], resize, 1), offset_region([rounded], resize, 1, 0.012), 0.1)
    })
  }
}

test "a circle that's drawn more finely than its rounding is still a circle" {
  var rng = random.new(11)
  for _ in 0..cases / 3 {
    (radius, count) = (between(edit rng, 0.03, 0.3), rng.between(200, 1000))
    corners = List.filled_by(count, at => step(point(0, 0), tau * F64(at) / F64(count), radius))
    ring = with_decimals(through(corners[..1] + corners), 3)
    expect offset_region([ring], :grow, 1, 0.012).runs is [run]
      and run.pieces.all(piece => piece.end.length().is_near(radius + 1.0, 0.012))
  }
}

test "whatever the numbers, a region is refused or its runs are finite" (
  paths: List<Path>,
  resize: Resize,
  distance: F64,
  tolerance: F64?,
) {
  result = offset_region(paths, resize, distance, tolerance) catch problem {
    expect problem is not :no_closed_run(_)
    return
  }

  expect result.runs.all(run => run.length().is_finite())
  expect result.runs.all(run => run.pieces.all(piece => piece.point_at(0.5).is_finite()))
}
