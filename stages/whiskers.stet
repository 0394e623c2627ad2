// Tells whiskers from the offset itself.
//
// Trimming spares whatever is too near the source by less than the slack. So a piece that's too
// near everywhere, except at a point where it touches the offset, leaves a short stretch of itself
// there. That's a whisker. Trimming marks the fragments that look like one, linking uses those only
// to fill gaps, and any that are left at a chain's ends are shaved off.

import ../geometry/curve { Curve }
import ../geometry/plane { distance }
import ./fragment { Fragment, are_from }
import ./margin { Probe, far_spans }
import ./request { Request }
import ./thin/marks { Marks }

// Returns how far a bridge can stay within the slack of a line that it touches, with room to spare.
pub fn graze_of(request: Request) -> F64 { 8.0 * (request.slack() * request.distance).sqrt() }

// Two arcs of nearly the same radius stay together for longer.
pub fn longest_whisker(request: Request) -> F64 { 64.0 * graze_of(request) }

// A whisker's length goes by the square root of the slack, so a quarter of the slack would leave
// only half of it.
pub fn is_whisker(curve: Curve, marks: Marks, request: Request) -> Bool {
  if curve.length > longest_whisker(request) { return false }

  probe = Probe { curve, margin: request.distance - request.slack() / 4.0 }
  far_spans(probe, marks, request).sum(span => span.to - span.from) < 0.6 * curve.length
}

pub fn without_whiskers(fragments: [Fragment], request: Request) -> [Fragment] {
  claim are_from(result, fragments)

  rest = fragments[count_to_shave(fragments, request)..]
  rest[..rest.size - count_to_shave(rest.reversed(), request)]
}

// Returns how many fragments have to go from the start of a chain.
fn count_to_shave(fragments: [Fragment], request: Request) -> Int {
  claim 0 <= result <= fragments.size

  count = count_leading_whiskers(fragments, request)
  if get_somewhere(fragments[..count], request) { 0 } else { count }
}

// This counts only as many as add up to the longest whisker that there can be.
fn count_leading_whiskers(fragments: [Fragment], request: Request) -> Int {
  claim 0 <= result <= fragments.size

  var length = 0.0
  for index, fragment in fragments {
    length += fragment.curve.length
    if length > longest_whisker(request) or not fragment.is_whisker { return index }
  }

  fragments.size
}

// Whiskers that touch the offset at one point stay together. Each piece of a finely drawn bend only
// touches it too, but a little further along, so whiskers that get somewhere are the offset itself.
fn get_somewhere(whiskers: [Fragment], request: Request) -> Bool {
  var length = 0.0, longest = 0.0
  for whisker in whiskers {
    length += whisker.curve.length
    longest = max(longest, whisker.curve.length)
    spread = distance(whiskers[0].curve.middle(), whisker.curve.middle())
    if length > graze_of(request) and spread > 2.0 * longest { return true }
  }

  false
}
