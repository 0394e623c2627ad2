// Families of generated outlines. Some cross or touch themselves.

import math { tau }
import parallels { Path, Segment, offset_region, point }
import random { Rng }
import ./drawing { circle, rectangle }
import ./paths { between, grid_curls, grid_walk, moved, segment_to }
import ./region_model { closed_strokes_of }
import ./strokes { Stroke, step }

fn sign(edit rng: Rng) -> F64 {
  if rng.chance(0.5) { 1.0 } else { -1.0 }
}

// A circle, or lines and arcs that go around a center at any distance from it.
pub fn blob(edit rng: Rng) -> Path {
  size = 12.0 * 0.1.pow(rng.float())
  center = point(rng.normal(), rng.normal()) * (13.0 - size) / 3.0
  if rng.chance(0.2) {
    return circle(center.x, center.y, size, tau * sign(edit rng))
  }

  (count, turn) = (rng.between(2, 9), tau * sign(edit rng))
  corners = List.filled_by(count, at => {
    step(
      center,
      turn * (F64(at) + 0.9 * rng.float()) / F64(count),
      size * between(edit rng, 0.3, 1),
    )
  })

  segments = corners.map(end => {
    if rng.chance(0.5) {
      Segment.line_to(end)
    } else {
      :arc_to(end, between(edit rng, 0.1, 3) * sign(edit rng))
    }
  })

  Path { start: corners[count - 1], segments }
}

// Shapes on a small grid, which are full of exact ties.
pub fn tile(edit rng: Rng) -> Path {
  (width, height) = (F64(rng.between(1, 7)), F64(rng.between(1, 7)))
  shape = match rng.below(6) {
    0 => rectangle(-width, -height, width, height)
    1 => circle(0, 0, min(width, height), tau * sign(edit rng))
    2 => grid_curls(edit rng)
    else => grid_walk(edit rng, 0)
  }

  place = point(F64(rng.between(-4, 4)), F64(rng.between(-4, 4)))
  moved(shape, at => at + place)
}

// Keeps each outline that's accepted along with the ones before it, by default at the finest
// tolerance.
pub fn accepted(paths: [Path], tolerance: F64? = none) -> List<Path> {
  var kept = List<Path>()
  for path in paths {
    _ = offset_region(kept + [path], :grow, 0, tolerance) catch _ { continue }
    kept.push(path)
  }

  kept
}

// Triangles around the origin, each with a corner that points roughly at it from nearby.
pub fn facing_tips(edit rng: Rng) -> List<Path> {
  count = rng.between(2, 4)
  List.filled_by(count, at => {
    outward = tau * (F64(at) + 0.4 * rng.float()) / F64(count)
    tip = step(point(0, 0), outward, between(edit rng, 0.8, 3))
    Path {
      start: step(tip, outward + between(edit rng, 0.1, 0.8), 9),
      segments: [:line_to(tip), :line_to(step(tip, outward - between(edit rng, 0.1, 0.8), 9))],
    }
  })
}

// Part of a ring, with teeth on one edge that are about `width` apart, and so are thin all over.
pub fn toothed_band(edit rng: Rng, width: F64) -> Path {
  (count, sweep) = (2 * rng.between(8, 20), between(edit rng, 1, 6.2))
  radius = F64(count) * width * 0.1.pow(rng.float()) / sweep
  (outward, band) = (sign(edit rng), radius * between(edit rng, 0.02, 0.9))
  height = if outward > 0.0 { width * 10.0.pow(between(edit rng, 0.5, 2.5)) } else { -0.9 * radius }
  (center, back) = (point(0, 0), radius - outward * band)
  teeth = List.filled_by(count, at => {
    step(center, sweep * F64(at + 1) / F64(count), radius + height * F64((at + 1) % 2))
  })

  Path {
    start: point(radius, 0),
    segments: (teeth + [step(center, sweep, back)]).map(end => Segment.line_to(end))
      + [Segment.arc_to(point(back, 0), -sweep)],
  }
}

// Arcs that go to and fro along a circle, each up to twice `width` further out than the last.
pub fn folded_hairline(edit rng: Rng, width: F64) -> Path {
  (start, sweep) = (point(between(edit rng, 1, 10), 0), between(edit rng, 0.5, 5.5))
  var segments = List<Segment>(), radius = start.x, angle = 0.0
  for next in [sweep, sweep * rng.float(), sweep] {
    radius += 2.0 * width * rng.float()
    segments.push(:arc_to(step(point(0, 0), next, radius), next - angle))
    angle = next
  }

  Path { start, segments: segments + [Segment.arc_to(start, -angle)] }
}

pub fn jittered(edit rng: Rng, path: Path, jitter: F64) -> Path {
  moved(path, at => step(at, tau * rng.float(), jitter * rng.float()))
}

// The same outline from another corner, and perhaps the other way around.
pub fn redrawn(edit rng: Rng, path: Path) -> Path {
  var strokes = closed_strokes_of(path)
  if rng.chance(0.5) {
    strokes = strokes.reversed().map(stroke => stroke.backward())
  }

  first = rng.below(strokes.size)
  Path {
    start: strokes[first].start,
    segments: (strokes[first..] + strokes[..first]).map(segment_of),
  }
}

pub fn drawn_backward(path: Path) -> Path {
  strokes = closed_strokes_of(path).reversed().map(stroke => stroke.backward())
  Path { start: strokes[0].start, segments: strokes.map(segment_of) }
}

// An arc of most of a turn is poorly fixed by its ends.
fn segment_of(stroke: Stroke) -> Segment {
  if stroke.sweep.abs() < 5.0 {
    segment_to(stroke.end, stroke.sweep)
  } else {
    :arc_around(stroke.center, stroke.sweep)
  }
}

// Gives some of an outline's corners a spike or a slit, whose way out goes exactly back along its
// way in. With that chance, a way steps backward for a stretch.
pub fn with_spikes(edit rng: Rng, path: Path, fold_chance: F64) -> Path {
  var segments = List<Segment>()
  for stroke in closed_strokes_of(path).filter(stroke => stroke.length() > 1e-6) {
    segments.push(segment_of(stroke))
    if rng.chance(0.6) { continue }

    var spine = List<Stroke>(), pen = stroke.end, angle = tau * rng.float()
    for _ in 0..rng.between(1, 3) {
      sweep = if rng.chance(0.6) { 0.0 } else { between(edit rng, 0.1, 2) * sign(edit rng) }
      end = step(pen, angle + sweep / 2.0, between(edit rng, 0.3, 2))
      spine.push(closed_strokes_of(Path { start: pen, segments: [:arc_to(end, sweep)] })[0])
      pen = end
      angle += sweep + if rng.chance(0.4) { 0.0 } else { between(edit rng, -2, 2) }
    }

    for leg in spine + spine.reversed().map(leg => leg.backward()) {
      stops: List<F64> = if rng.chance(fold_chance) {
        [between(edit rng, 0.6, 0.9), between(edit rng, 0.1, 0.4), 1.0]
      } else {
        count = [1, 1, 2, 5][rng.below(4)]
        List.filled_by(count, at => F64(at + 1) / F64(count))
      }

      for at, stop in stops {
        sweep = leg.sweep * (stop - (stops.get(at - 1) else 0.0))
        segments.push(segment_of(Stroke { ..leg, end: leg.at(stop), sweep }))
      }
    }
  }

  Path { ..path, segments }
}
