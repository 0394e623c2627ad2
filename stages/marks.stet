// Records what the thin tips make of each segment. One segment can be in many of them.

import ../geometry/spans { Span, without }
import ./request { Request, Side }
import ./tips { Stretch, everywhere, tips_of }

// A span that starts below 0 includes the corner at the segment's start.
pub data Mark {
  inner_side: Side? = none,        // If that corner is a thin tip, this is its inner side.
  is_corner_inside: Bool = false,  // It's in a thin stretch whose inner side is the offset's.

  // Where the offset's side of the segment, and the opposite side, don't lie against another way.
  bare_front: List<Span> = [everywhere],
  bare_back: List<Span> = [everywhere],

  // These are the ways that it's on, if their two offsets may each lie in the other's margin.
  outer_ways: List<OuterWay> = [],
}

// One way of a tip whose outer side is the offset's. A tip goes by its corner's index.
pub data OuterWay { tip: Int, is_way_out: Bool }

pub fn Mark.is_across_from(self, ways: [OuterWay]) -> Bool {
  ways.any(way => @outer_ways.has(OuterWay { ..way, is_way_out: not way.is_way_out }))
}

// There's one for each segment that's in a thin stretch, by its index.
pub type Marks = Map<Int, Mark>

pub fn marks_of(request: Request) -> Marks {
  var marks = Map<Int, Mark>()
  if request.distance <= request.slack { return marks }

  for (corner, tip) in tips_of(request).found {
    course = request.course_of(corner)
    for step in tip.thin.from.step..=tip.thin.to.step {
      index = course.index_of(step)
      edit mark = marks.get_or_insert_by(index, () => Mark {})
      if index == corner { mark.inner_side = tip.inner_side }
      if tip.inner_side == request.side {
        if step > tip.thin.from.step { mark.is_corner_inside = true }
        cover(edit mark.bare_front, step, tip.paired)
      } else {
        cover(edit mark.bare_back, step, tip.paired)
        if request.may_cross_past_offset() {
          is_way_out = step >= course.steps_at(corner, corner).1
          mark.outer_ways.push(OuterWay { tip: corner, is_way_out })
        }
      }
    }
  }

  marks
}

// Takes whatever is in a stretch from the spans of one segment.
fn cover(edit spans: List<Span>, step: Int, stretch: Stretch) {
  if stretch.span_at(step) is some(hole) { spans = without(spans, hole) }
}
