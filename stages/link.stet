// Decides which fragment follows which, and cuts each pair so that they meet.

import ../geometry/bounds { Bounds }
import ../geometry/tree { Tree }
import ./joint { Fit }
import ./request { Request }
import ./trim { Fragment }

// Fragments that each end where the next starts, give or take rounding.
pub data Chain { fragments: List<Fragment>, is_closed: Bool }

fn Chain.length(self) -> F64 { @fragments.sum(fragment => fragment.curve.length) }

// Returns the chains in the order of their first fragments along the path, without mere specks.
pub fn link(take fragments: List<Fragment>, request: Request) -> List<Chain> {
  all = List.filled_by(fragments.size, index => index)
  solid = all.filter(
    index => not fragments[index].is_whisker and fragments[index].curve.length > request.graze()
  )
  reach = 4.0 * request.slack
  exact = Fit { reach, graze: request.graze(), widest_gap: reach }

  var links = Links {
    next: List.filled(fragments.size, none),
    has_previous: List.filled(fragments.size, false),
    fragments,
  }

  // A whisker or a very short fragment may lead nowhere, so it only gets to fill a gap.
  for group in [solid, all] {
    links.join_among(group, exact)
    links.join_among(group, Fit { ..exact, widest_gap: request.sliver() })
  }

  links.chains(request.longest_whisker()).filter(chain => chain.length() > 4.0 * request.sliver())
}

type Links { fragments: List<Fragment>, next: List<Int?>, has_previous: List<Bool> }

// Where there's a choice, as in a passage that's exactly wide enough, the path's order wins.
fn Links.join_among(edit self, group: [Int], fit: Fit) {
  for at in 1..group.size { @try_join(group[at - 1], group[at], fit) }

  starts = group.filter(index => not @has_previous[index])
  tree = Tree(starts.map(index => Bounds.of(@fragments[index].curve)))
  for from in group.filter(index => @next[index] is none) {
    nearby = tree.near(Bounds.of(@fragments[from].curve), fit.widest_gap + fit.reach)
    for to in nearby.map(at => starts[at]).sorted_by(index => (index <= from, index)) {
      @try_join(from, to, fit)
    }
  }
}

// Connects two fragments if both are free and they can be cut to meet.
fn Links.try_join(edit self, from: Int, to: Int, fit: Fit) {
  if @next[from] is not none or @has_previous[to] { return }

  (before, after) = (@fragments[from], @fragments[to])
  if from == to {
    if not fit.closes(before.curve) { return }
  } else {
    joint = fit.joint(before, after) else return
    @fragments[from].curve = before.curve.between_positions(0, joint.end)
    @fragments[to].curve = after.curve.between_positions(joint.start, after.curve.length)
  }

  @next[from] = to
  @has_previous[to] = true
}

fn Links.chains(self, longest: F64) -> List<Chain> {
  // An open chain starts at a fragment that follows none. Whatever is left is on a closed one.
  var found = List<(Int, Chain)>(), is_taken = List.filled(@fragments.size, false)
  for is_closed in [false, true] {
    for head in 0..@fragments.size {
      if is_taken[head] or @has_previous[head] != is_closed { continue }
      fragments = @follow(head, edit is_taken)
      kept = if is_closed { fragments[..] } else { without_whiskers(fragments, longest) }
      found.push((head, Chain { fragments: kept, is_closed }))
    }
  }

  found.sorted_by(((head, _)) => head).map(((_, chain)) => chain)
}

fn Links.follow(self, head: Int, edit is_taken: [Bool]) -> List<Fragment> {
  var fragments = List<Fragment>(), at = head
  while not is_taken[at] {
    is_taken[at] = true
    fragments.push(@fragments[at])
    at = @next[at] else break
  }

  fragments
}

// Takes the whiskers from each end of an open chain, up to a length of `longest`. Without that
// limit it could take the whole offset of a path whose points are extremely close together.
fn without_whiskers(fragments: [Fragment], longest: F64) -> [Fragment] {
  rest = fragments[count_whiskers(fragments, longest)..]
  rest[..rest.size - count_whiskers(rest.reversed(), longest)]
}

fn count_whiskers(fragments: [Fragment], longest: F64) -> Int {
  var length = 0.0
  for index, fragment in fragments {
    length += fragment.curve.length
    if length > longest or not fragment.is_whisker { return index }
  }

  fragments.size
}
