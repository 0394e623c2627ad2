// Finds the stretches of a curve that keep out of the source's margin.

import ../geometry/clearance { Remains, spans_within }
import ../geometry/curve { Curve }
import ../geometry/spans { Span }
import ./request { Request }
import ./shift { Origin }
import ./thin/flanks { spans_within_marked }
import ./thin/marks { Marks }
import ./thin/stops { Shortcut }

// A curve that's tested against the source.
pub data Probe {
  curve: Curve,
  margin: F64,             // It has to keep this far away.
  origin: Origin? = none,  // It has one if it's a whole piece of the raw offset.
}

pub spec fn Probe.is_on(self, request: Request) -> Bool {
  @origin is not some(origin) or origin.is_below(request.source.size)
}

// Returns the stretches of a probe that are far enough from all of the source.
pub fn far_spans(probe: Probe, marks: Marks, request: Request) -> List<Span> {
  proved require probe.is_on(request)

  var clear = Remains(probe.curve, request.tree), shortcut = Shortcut()
  while clear.next(request.tree, probe.margin) is some(index) {
    decreases request.tree.work_left(clear.search)

    cut_near(edit clear, probe, index, marks, request)
    if marks.has(index) and shortcut.next(index, request) is some(other) {
      cut_near(edit clear, probe, other, marks, request)
    }
  }

  clear.spans
}

// Cuts from what's left of a probe whatever is too near one segment.
fn cut_near(edit clear: Remains, probe: Probe, index: Int, marks: Marks, request: Request) {
  proved require request.has(index), probe.is_on(request)
  claim identical(clear.search, old clear.search)

  holes = spans_within(probe.curve, request.source[index], probe.margin)
  if not holes.any(hole => clear.meets(hole)) { return }

  clear.cut(
    if marks.has(index) { spans_within_marked(probe, index, marks, request) } else { holes }
  )
}
