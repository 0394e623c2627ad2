// The model's thin tips. It finds where their two ways part by stepping along them.

import parallels { Point }
import ./strokes { Stroke }

// A place on the path is a segment's index, plus the part of it that comes before that place.
pub data ThinTip {
  corner: F64,
  from: F64,
  to: F64,

  // 1 if left is the inner side, and -1 if right is. If a way doubles back again before they part,
  // this is none, and the sides are left to the examples.
  inward: F64?,
}

// Returns each tip whose two ways get more than `width` apart.
pub fn thin_tips(path: [Stroke?], width: F64) -> List<ThinTip> {
  // Each stroke is taken in halves, so that a circle's far end isn't mistaken for its near one.
  var strokes = List<Stroke>(), places = List<F64>()
  for index, segment in path {
    stroke = segment else continue
    half = Stroke { ..stroke, sweep: stroke.sweep / 2.0 }
    strokes += [Stroke { ..half, end: stroke.at(0.5) }, Stroke { ..half, start: stroke.at(0.5) }]
    places += [F64(index), F64(index) + 0.5]
  }

  var tips = List<ThinTip>()
  for at in 1..strokes.size {
    if cosine_at(strokes, at) >= 0.0 { continue }

    (way_in, way_out) = (strokes[..at].reversed().map(stroke => stroke.backward()), strokes[at..])
    (back, on) = parting(way_in, way_out, width) else continue
    is_folded = List
      .filled_by(back.count + on.count - 1, step => at - back.count + 1 + step)
      .any(other => other != at and cosine_at(strokes, other) < -0.9)

    tips.push(ThinTip {
      corner: places[at],
      from: places[at - back.count] + (1.0 - back.part) / 2.0,
      to: places[at + on.count - 1] + on.part / 2.0,
      inward: if is_folded {
        none
      } else {
        side_of(way_out[on.count - 1].at(on.part), strokes[at - back.count..at])
      },
    })
  }

  tips
}

fn cosine_at(strokes: [Stroke], at: Int) -> F64 {
  (strokes[at].direction(0) - strokes[at - 1].direction(1)).cos()
}

// A way leaves the other at this part of the last of so many strokes.
data Exit { count: Int, part: F64 }

fn parting(one: [Stroke], other: [Stroke], width: F64) -> (Exit, Exit)? {
  var ones = 1, others = 1
  while ones <= one.size and others <= other.size {
    one_part = first_stray(one[ones - 1], other[..others], width)
    other_part = first_stray(other[others - 1], one[..ones], width)
    if one_part is some(a) and other_part is some(b) {
      return (Exit { count: ones, part: a }, Exit { count: others, part: b })
    }

    if one_part is none { ones += 1 }
    if other_part is none { others += 1 }
  }

  none
}

// The steps start small, since a loop at a tip can be of any size.
fn first_stray(stroke: Stroke, others: [Stroke], width: F64) -> F64? {
  var near = 0.0
  while near < 1.0 {
    var far = min(near + min(max(near, width / stroke.length()) / 16.0, 1.0 / 256.0), 1.0)
    if is_near(stroke.at(far), others, width) {
      near = far
      continue
    }

    for _ in 0..30 {
      middle = (near + far) / 2.0
      if is_near(stroke.at(middle), others, width) { near = middle } else { far = middle }
    }

    return far
  }

  none
}

fn is_near(at: Point, strokes: [Stroke], width: F64) -> Bool {
  strokes.find_last_where(stroke => stroke.gap_to(at) <= width) is not none
}

// Beyond a corner two strokes are as near, and the one that the point is more squarely beside
// counts.
fn side_of(at: Point, way: [Stroke]) -> F64? {
  least = try way.map(stroke => stroke.gap_to(at)).min()
  sides = way.filter(stroke => stroke.gap_to(at) <= 1.01 * least).map(stroke => stroke.leftness(at))
  (try sides.max_by(side => side.abs())).sign()
}
