// Keeps a track that stands still from taking minutes.
//
// Its jitter makes each corner of the stop a thin tip, whose ways stay together for the whole stop.
// That's slow in two places: in following all of those ways, and in trimming by so many marks.

import ../request { Request }
import ./way { Way }

// Every corner is followed until the ways out add up to this many segments.
const usual_segments = 50_000

// After that, a corner that's on the ways out of this many others is taken as it's drawn.
const most_ways_at_corner = 16

// Decides which corners are followed. It has to be asked about them in the path's order.
pub type Budget {
  segments_left: Int,
  way_ends: List<Int> = [],  // The last segment of each way out that may still be going on.
}

pub fn Budget.new(segments: Int = usual_segments) -> Budget { Budget { segments_left: segments } }

pub fn Budget.endless() -> Budget { Budget(Int.max_value()) }

pub fn Budget.allows(edit self, corner: Int) -> Bool {
  @way_ends.retain(end => corner <= end)
  @segments_left >= 0 or @way_ends.size < most_ways_at_corner
}

// Counts the way out that was followed from a corner.
pub fn Budget.charge(edit self, corner: Int, way_out: Way, request: Request) {
  proved require request.has(corner), way_out.is_on(request)

  segments = way_out.last / 2 - way_out.first / 2
  if @segments_left >= 0 { @segments_left -= segments }
  @way_ends.push(min(corner + segments, way_out.course.to - 1))
}

// A search that has found this many marked segments is taken to be in a stop.
const marks_before_shortcut = 16

// A second search, which runs beside the tree's once that's in a stop. The tree goes through a stop
// one neighborhood at a time, where each marked segment cuts little more than the last. This goes
// on in the path's order, and segments that follow one another are from all over the stop.
pub type Shortcut { marks_found: Int = 0, index: Size = 0 }

pub fn Shortcut.new() -> Shortcut { Shortcut {} }

// Takes each marked segment that the tree finds, and may return another segment to try.
pub fn Shortcut.next(edit self, found: Int, request: Request) -> Int? {
  proved require request.has(found)
  claim if result is some(index) { request.has(index) }

  if @marks_found < marks_before_shortcut {
    @marks_found += 1
    @index = found
    return none
  }

  @index = (@index + 1) % request.source.size
  @index
}
