// Decides which fragment follows which, and cuts each pair so that they meet.
//
// Trimming goes a little past each crossing. Where two pieces cross at a shallow angle, a little to
// the side is a long way along, so fragments that belong together overlap instead of touching ends.

import ../geometry/curve { Curve }
import ../geometry/plane { Point, distance }
import ./request { Request }
import ./trim { Fragment }

// Fragments that each end where the next starts, give or take rounding.
pub data Chain { fragments: List<Fragment>, is_closed: Bool }

// Returns the chains in the order of their first fragments along the path.
pub fn link(take fragments: List<Fragment>, request: Request) -> List<Chain> {
  var links = Links {
    next: List.filled(fragments.size, none),
    is_followed_to: List.filled(fragments.size, false),
    fragments,
    reach: 4.0 * request.slack,
  }

  // Where there's a choice, as where a passage is exactly wide enough, the path's order wins.
  for index in 1..links.fragments.size { _ = links.try_join(index - 1, index) }
  links.join_loose_ends()
  links.chains()
}

type Links {
  fragments: List<Fragment>,
  next: List<Int?>,
  is_followed_to: List<Bool>,
  reach: F64,  // Points this close together count as one.
}

// Gives each fragment that has no successor the first one that fits, looking on along the path.
fn Links.join_loose_ends(edit self) {
  count = @fragments.size
  for from in 0..count {
    for step in 1..=count {
      if @next[from] is not none { break }
      to = (from + step) % count
      if not @is_followed_to[to] { _ = @try_join(from, to) }
    }
  }
}

fn Links.try_join(edit self, from: Int, to: Int) -> Bool {
  (before, after) = (@fragments[from], @fragments[to])
  if from == to {
    if distance(before.curve.end, before.curve.start) > @reach { return false }
  } else {
    joint = joint_of(before, after, @reach) else return false
    @fragments[from].curve = before.curve.between_positions(0, joint.end)
    @fragments[to].curve = after.curve.between_positions(joint.start, after.curve.length)
  }

  @next[from] = to
  @is_followed_to[to] = true
  true
}

// The position at which one curve should end, and that at which the next should start.
data Joint { end: F64, start: F64 }

fn joint_of(before: Fragment, after: Fragment, reach: F64) -> Joint? {
  (first, second) = (before.curve, after.curve)
  if distance(first.end, second.start) <= reach { return Joint { end: first.length, start: 0.0 } }

  // What's cut off has to run along the other piece. Then the other either covers it, or was
  // itself trimmed there, and so nothing is lost that had to be kept.
  end = first.nearest_position(second.start)
  if distance(first.point_at(end), second.start) <= reach
      and lies_along(first.between_positions(end, first.length), after.uncut, reach) {
    return Joint { end, start: 0.0 }
  }

  start = second.nearest_position(first.end)
  if distance(second.point_at(start), first.end) <= reach
      and lies_along(second.between_positions(0, start), before.uncut, reach) {
    return Joint { end: first.length, start }
  }

  none
}

// Lines and circles that share three points are the same. A full circle's ends are only one.
fn lies_along(curve: Curve, other: Curve, reach: F64) -> Bool {
  [0.0, 0.25, 0.5, 1.0].all(part => other.distance_to(curve.point_at(curve.length * part)) <= reach)
}

fn Links.chains(self) -> List<Chain> {
  // An open chain starts at a fragment that follows none. Whatever is left is on a closed one.
  var found = List<(Int, Chain)>(), is_taken = List.filled(@fragments.size, false)
  for is_closed in [false, true] {
    for head in 0..@fragments.size {
      if is_taken[head] or @is_followed_to[head] != is_closed { continue }
      found.push((head, Chain { fragments: @follow(head, edit is_taken), is_closed }))
    }
  }

  found.sorted_by(((head, _)) => head).map(((_, chain)) => chain)
}

fn Links.follow(self, head: Int, edit is_taken: [Bool]) -> List<Fragment> {
  var fragments = List<Fragment>(), at = head
  while not is_taken[at] {
    is_taken[at] = true
    fragments.push(@fragments[at])
    at = @next[at] else break
  }

  fragments
}
