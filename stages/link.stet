// Decides which fragment follows which, and cuts each pair so that they meet.

import ../geometry/bounds { Bounds }
import ../geometry/tree { Tree }
import ./fragment { Fragment, are_from, have_same_origins }
import ./joint { Fit }
import ./request { Request }
import ./whiskers { graze_of, without_whiskers }

// Fragments that each end where the next starts, give or take rounding.
pub data Chain { fragments: List<Fragment>, is_closed: Bool }

// Returns the chains in the order of their first fragments along the path, without mere specks.
pub fn link(take fragments: List<Fragment>, request: Request) -> List<Chain> {
  claim every chain in result { are_from(chain.fragments, old fragments) }

  reach = 4.0 * request.slack
  exact = Fit { reach, graze: graze_of(request), widest_gap: reach }

  // A scrap that gains no more than the reach is dropped, so the gap that it leaves can be that
  // wide, and wider by rounding. At the finest tolerance, a sliver alone would only equal the
  // reach.
  loose = Fit { ..exact, widest_gap: max(request.sliver(), reach + request.slack) }

  // Scraps may lead nowhere, so they only get to fill the gaps that the other fragments leave.
  all = List.filled_by(fragments.size, index => index)
  solid = all.filter(index => not exact.is_scrap(fragments[index]))
  var links = Links(fragments)
  links.join_among(solid, exact)
  links.join_among(solid, loose)
  links.fill_gaps(all, exact)
  links.join_among(all, loose)
  links.take_back_scraps(all, exact)

  links.walks().filter_map(walk => links.chain_of(walk, request))
}

type Links {
  fragments: List<Fragment>,
  next: List<Int?>,
  has_previous: List<Bool>,
  is_dropped: List<Bool>,
}
  claim @next.size == @fragments.size
  claim @has_previous.size == @fragments.size
  claim @is_dropped.size == @fragments.size
  claim every next in @next { next is not some(index) or 0 <= index < @fragments.size }

spec fn Links.has(self, index: Int) -> Bool { 0 <= index < @fragments.size }

spec fn Links.has_all(self, indexes: [Int]) -> Bool {
  every index in indexes { @has(index) }
}

fn Links.new(take fragments: List<Fragment>) -> Links {
  Links {
    next: List.filled(fragments.size, none),
    has_previous: List.filled(fragments.size, false),
    is_dropped: List.filled(fragments.size, false),
    fragments,
  }
}

fn Links.can_lead(self, index: Int) -> Bool {
  proved require @has(index)

  @next[index] is none and not @is_dropped[index]
}

fn Links.can_follow(self, index: Int) -> Bool {
  proved require @has(index)

  not (@has_previous[index] or @is_dropped[index])
}

// The fragments that followed no other when this was made, arranged for searching.
type Starts { indexes: List<Int>, tree: Tree }
  claim @tree.item_count == @indexes.size

fn Links.starts_among(self, group: [Int]) -> Starts {
  proved require @has_all(group)
  claim @has_all(result.indexes)

  indexes = group.filter(index => @can_follow(index))
  Starts { tree: Tree(indexes.map(index => Bounds.of(@fragments[index].curve))), indexes }
}

// Returns the fragments that lead to no other.
fn Links.ends_among(self, group: [Int]) -> List<Int> {
  proved require @has_all(group)
  claim @has_all(result)

  group.filter(index => @can_lead(index))
}

// Returns the fragments that might follow one, in the path's order from there on.
fn Links.candidates(self, from: Int, starts: Starts, fit: Fit) -> List<Int> {
  proved require @has(from), @has_all(starts.indexes)
  claim @has_all(result)

  starts.tree.near(Bounds.of(@fragments[from].curve), fit.widest_gap + fit.reach)
    .map(at => starts.indexes[at])
    .filter(index => @can_follow(index))
    .sorted_by(index => (index <= from, index))
}

// Where there's a choice, as in a passage that's exactly wide enough, the path's order wins.
fn Links.join_among(edit self, group: [Int], fit: Fit) {
  proved require @has_all(group)
  claim have_same_origins(@fragments, old @fragments)

  @join_in_order(group, fit)

  starts = @starts_among(group)
  for from in group {
    if not @can_lead(from) { continue }
    for to in @candidates(from, starts, fit) { @try_join(from, to, fit) }
  }
}

// On a closed outline, the last fragment is followed by the first.
fn Links.join_in_order(edit self, group: [Int], fit: Fit) {
  proved require @has_all(group)
  claim have_same_origins(@fragments, old @fragments)

  var first = 0
  for at, from in group {
    ring = @fragments[from].ring
    if group.get(at + 1) is some(to) and @fragments[to].ring == ring {
      @try_join(from, to, fit)
    } else if ring is not none {
      @try_join(from, group[first], fit)
      first = at + 1
    }
  }
}

// Carries each chain on through the scraps. Where the path's points are very close together, many
// scraps overlap in no useful order, so each step takes the one that gets furthest.
fn Links.fill_gaps(edit self, all: [Int], fit: Fit) {
  proved require @has_all(all)
  claim have_same_origins(@fragments, old @fragments)
  claim terminates

  starts = @starts_among(all)
  for first in all {
    var from = first
    while not @is_dropped[from] {
      decreases @loose_ends()

      others = @candidates(from, starts, fit).filter(index => index != from)
      for index in others { @drop_if_passed(index, from, fit) }
      if not @can_lead(from) { break }

      to = @best_follower(from, others, fit) else break
      @try_join(from, to, fit)
      from = to
    }
  }
}

// Returns the one of `others` that would take a chain furthest, if any can be joined on.
fn Links.best_follower(self, from: Int, others: [Int], fit: Fit) -> Int? {
  proved require @is_loose_end(from), @has_all(others), not others.has(from)
  claim if result is some(to) { @can_join(from, to, fit) }

  var best: Int? = none, most = 0.0
  for to in others {
    if not @can_follow(to) { continue }
    gain = fit.gain(@fragments[from], @fragments[to]) else continue
    if best is none or gain > most {
      best = to
      most = gain
    }
  }

  best
}

// Drops an unused scrap that gets no further than a fragment of a chain already does.
fn Links.drop_if_passed(edit self, index: Int, by: Int, fit: Fit) {
  proved require @has(index), @has(by)
  claim @next == old @next

  (scrap, path) = (@fragments[index], @fragments[by].curve)
  if not (fit.is_scrap(scrap) and @can_lead(index) and fit.merges_into(scrap.curve, path)) {
    return
  }

  // If nothing leads to that fragment yet, then a scrap that starts before it may be what does.
  if @has_previous[by] or path.distance_to(scrap.curve.start) <= fit.reach {
    @is_dropped[index] = true
  }
}

// A dropped scrap ends on a chain, but it may come from before that chain's start, as it does when
// it closes a small loop. So one that leads from a loose end to a start is needed after all.
fn Links.take_back_scraps(edit self, all: [Int], fit: Fit) {
  proved require @has_all(all)
  claim have_same_origins(@fragments, old @fragments)

  dropped = all.filter(index => @is_dropped[index])
  if dropped.is_empty() { return }

  ends = @ends_among(all)
  tree = Tree(ends.map(index => Bounds.at(@fragments[index].curve.end)))
  starts = @starts_among(all)
  for scrap in dropped {
    for at in tree.near(Bounds.of(@fragments[scrap].curve), fit.graze) {
      from = ends[at]
      if not (@is_dropped[scrap] and @can_lead(from)) { continue }

      to = @candidates(scrap, starts, fit).first_where(
        index => fit.spans_gap(@fragments[from], @fragments[scrap], @fragments[index])
      ) else continue
      @is_dropped[scrap] = false
      @try_join(from, scrap, fit)
      @try_join(scrap, to, fit)
    }
  }
}

spec fn Links.loose_ends(self) -> Int { @next.count(next => next is none) }

spec fn Links.is_loose_end(self, index: Int) -> Bool {
  @has(index) and @next[index] is none and not @is_dropped[index]
}

spec fn Links.can_join(self, from: Int, to: Int, fit: Fit) -> Bool {
  @is_loose_end(from)
    and @has(to)
    and not (from == to or @has_previous[to] or @is_dropped[to])
    and fit.joint(@fragments[from], @fragments[to]) is not none
}

// Connects two fragments if both are free and they can be cut to meet.
fn Links.try_join(edit self, from: Int, to: Int, fit: Fit) {
  proved require @has(from), @has(to)
  claim have_same_origins(@fragments, old @fragments)
  claim if (old self).can_join(from, to, fit) { @loose_ends() < (old self).loose_ends() }

  if not (@can_lead(from) and @can_follow(to)) { return }

  (before, after) = (@fragments[from], @fragments[to])
  if from == to {
    if not fit.closes(before.curve) { return }
  } else {
    joint = fit.joint(before, after) else return
    @fragments[from].curve = before.curve.between_positions(0, joint.end)
    @fragments[to].curve = after.curve.between_positions(joint.start, after.curve.length)
  }

  @next[from] = to
  @has_previous[to] = true
}

// Returns the indexes of each chain's fragments.
fn Links.walks(self) -> List<List<Int>> {
  claim every walk in result { not walk.is_empty() and @has_all(walk) }

  // An open chain starts at a fragment that follows none. Whatever is left is on a closed one.
  var walks = List<List<Int>>(), is_taken = copy @is_dropped
  for is_closed in [false, true] {
    for head in 0..@fragments.size {
      if is_taken[head] or @has_previous[head] != is_closed { continue }
      walks.push(@follow(head, edit is_taken))
    }
  }

  walks.sorted_by(walk => walk[0])
}

fn Links.follow(self, head: Int, edit is_taken: [Bool]) -> List<Int> {
  proved require @has(head), is_taken.size == @fragments.size, not is_taken[head]
  claim not result.is_empty() and @has_all(result)

  var walk = List<Int>(), at = head
  while not is_taken[at] {
    decreases is_taken.count(taken => not taken)

    is_taken[at] = true
    walk.push(at)
    at = @next[at] else break
  }

  walk
}

// Returns none if the chain is only a speck.
fn Links.chain_of(self, walk: [Int], request: Request) -> Chain? {
  proved require not walk.is_empty(), @has_all(walk)
  claim if result is some(chain) { are_from(chain.fragments, @fragments) }

  fragments = walk.map(index => @fragments[index])
  shaved = without_whiskers(fragments, request)
  if shaved.sum(fragment => fragment.curve.length) <= 4.0 * request.sliver() { return none }

  is_closed = @has_previous[walk[0]]
  Chain { fragments: if is_closed { fragments[..] } else { shaved }, is_closed }
}
