// Records what the thin tips make of each segment. One segment can be in many of them.

import ../geometry/spans { Span, without }
import ./request { Request, Side }
import ./tips { Stretch, tip_at }

// A span that starts below 0 includes the corner at the segment's start.
pub data Mark {
  inner_side: Side? = none,        // If that corner is a thin tip, this is its inner side.
  is_corner_inside: Bool = false,  // It's in a thin stretch whose inner side is the offset's.

  // Where the offset's side of the segment, and the opposite side, don't lie against another way.
  bare_front: List<Span> = [everywhere],
  bare_back: List<Span> = [everywhere],
}

// There's one for each segment that's in a thin stretch, by its index.
pub type Marks = Map<Int, Mark>

const everywhere = Span { from: -F64.infinity(), to: F64.infinity() }

pub fn marks_of(request: Request) -> Marks {
  var marks = Map<Int, Mark>()
  if request.distance <= request.slack { return marks }

  for corner in 0..request.source.size {
    tip = tip_at(corner, request) else continue
    for index in tip.thin.from.index..=tip.thin.to.index {
      edit mark = marks.get_or_insert_by(index, () => Mark {})
      if index == corner { mark.inner_side = tip.inner_side }
      if tip.inner_side == request.side {
        if index > tip.thin.from.index { mark.is_corner_inside = true }
        cover(edit mark.bare_front, index, tip.paired)
      } else {
        cover(edit mark.bare_back, index, tip.paired)
      }
    }
  }

  marks
}

// Takes whatever is in a stretch from the spans of one segment.
fn cover(edit spans: List<Span>, index: Int, stretch: Stretch) {
  from = if index == stretch.from.index { stretch.from.position } else { everywhere.from }
  to = if index == stretch.to.index { stretch.to.position } else { everywhere.to }
  if stretch.from.index <= index <= stretch.to.index and from < to {
    spans = without(spans, Span { from, to })
  }
}
