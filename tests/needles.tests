// Generated paths with a thin tip, each drawn twice: with care, and as rounding leaves it.

import math { pi, tau }
import parallels { Path, Segment, Side, point }
import random { Rng }
import ./paths { between, from_origin, moved, segment_to }
import ./strokes { Stroke, step, strokes_of }

pub data Needle {
  meant: Path,  // Its two ways don't quite touch.
  drawn: Path,  // They may touch and cross, or be exactly the same.
}

// The ways follow one spine of lines and arcs, with their points at different places, and stay
// within `width` of each other. They part at any angle, and the path then goes anywhere.
pub fn needle(edit rng: Rng, width: F64) -> Needle {
  spine = spine_of(edit rng)
  inward = if rng.chance(0.5) { 1.0 } else { -1.0 }
  low = between(edit rng, -3, 2.9)
  high = if low < -0.2 and rng.chance(0.2) { low + pi } else { between(edit rng, low + 0.1, 3) }
  seeds = (rng.between(0, 1_000_000), rng.between(0, 1_000_000))
  [meant, exact] = [width / 16.0, 0.0].map(spread => {
    way_in = way(seeds.0, spine, inward * spread, inward * high, inward * low)
    way_out = way(seeds.1, spine, -inward * spread, inward * low, inward * high)
    strokes = strokes_of(way_in).reversed().map(stroke => stroke.backward())
    Path {
      start: strokes[0].start,
      segments: strokes.map(stroke => segment_to(stroke.end, stroke.sweep)) + way_out.segments,
    }
  }) else panic("there are two")

  error = [0.0, width / 3.0, width * 0.1.pow(between(edit rng, 0.5, 6))][rng.below(3)]
  Needle { meant, drawn: moved(exact, at => step(at, tau * rng.float(), error * rng.float())) }
}

pub data Spike { path: Path, outer_side: Side, height: F64, base: F64 }

// A straight or curved spike between two lines, whose lengths add up to its base. Each of its
// points is off by nearly half of `width`, so its ways may cross by nearly all of that.
pub fn spike(edit rng: Rng, width: F64) -> Spike {
  tip = step(point(0, 0), tau * rng.float(), between(edit rng, 0.5, 5))
  sweep = if rng.chance(0.5) { 0.0 } else { between(edit rng, -1, 1) }
  spine = strokes_of(from_origin([segment_to(tip, sweep)]))[0]
  var segments: List<Segment> = [:line_to(spine.start)]
  for stroke in [spine, spine.backward()] {
    count = [1, 1, 3, 12][rng.below(4)]
    for done in 1..=count {
      segments.push(segment_to(stroke.at(F64(done) / F64(count)), stroke.sweep / F64(count)))
    }
  }

  leftward = if rng.chance(0.5) { 1.0 } else { -1.0 }
  first = step(spine.start, spine.direction(0) + leftward * between(edit rng, 1, 2.8), 3)
  last = step(spine.start, spine.direction(0) - leftward * between(edit rng, 1, 2.8), 3)
  exact = Path { start: first, segments: segments + [Segment.line_to(last)] }
  Spike {
    path: moved(exact, at => step(at, tau * rng.float(), 0.48 * width)),
    outer_side: if leftward > 0.0 { :left } else { :right },
    height: spine.length(),
    base: 6.0,
  }
}

// It starts at the tip, and has smooth joints and corners.
fn spine_of(edit rng: Rng) -> List<Stroke> {
  var segments = List<Segment>(), pen = point(0, 0), angle = between(edit rng, 0, tau)
  for _ in 0..rng.between(1, 4) {
    sweep = if rng.chance(0.6) { 0.0 } else { between(edit rng, -2, 2) }
    pen = step(pen, angle + sweep / 2.0, between(edit rng, 0.5, 5))
    segments.push(segment_to(pen, sweep))
    angle += sweep + if rng.chance(0.4) { 0.0 } else { between(edit rng, -2.4, 2.4) }
  }

  strokes_of(from_origin(segments))
}

// Goes from the tip along the spine, `spread` to its left, and then turns off.
fn way(seed: Int, spine: [Stroke], spread: F64, turn: F64, others_turn: F64) -> Path {
  mouth = spine[spine.size - 1]
  var rng = random.new(seed), segments = List<Segment>(), pen = point(0, 0)
  for index, stroke in spine {
    onward =
      spine.get(index + 1)?.direction(0) else (mouth.direction(1) + (turn + others_turn) / 2.0)
    count = [1, 1, 3, 20][rng.below(4)]
    for done in 1..=count {
      // Corners are mitered, and arcs keep their centers, so that the ways stay parallel.
      part = F64(done) / F64(count)
      half_bend = if done == count { (onward - stroke.direction(1)) / 2.0 } else { 0.0 }
      end = step(
        stroke.at(part),
        stroke.direction(part) + pi / 2.0 + half_bend,
        spread / half_bend.cos(),
      )
      (from, to) = (pen - stroke.center, end - stroke.center)
      segments.push(
        segment_to(end, if stroke.sweep == 0.0 { 0.0 } else { from.cross(to).atan2(from.dot(to)) })
      )
      pen = end
    }
  }

  (count, length) = ([1, 1, 20][rng.below(3)], between(edit rng, 0.1, 6))
  for done in 1..=count {
    segments.push(
      :line_to(step(mouth.end, mouth.direction(1) + turn, length * F64(done) / F64(count)))
    )
  }

  for _ in 0..rng.below(3) {
    segments.push(:line_to(point(between(edit rng, -8, 8), between(edit rng, -8, 8))))
  }

  from_origin(segments)
}
