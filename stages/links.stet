// The record of which fragment follows which, as it's built up. A join is never undone.

import ../geometry/bounds { Bounds }
import ../geometry/tree { Tree }
import ./fragment { Fragment, have_same_origins }
import ./joint { Fit }

pub type Links {
  pub readonly fragments: List<Fragment>,
  pub readonly next: List<Int?>,
  pub readonly has_previous: List<Bool>,

  // Only `join_through` can put such a fragment in a chain. Otherwise it's left out in the end.
  pub readonly is_in_reserve: List<Bool>,
}
  claim @next.size == @fragments.size
  claim @has_previous.size == @fragments.size
  claim @is_in_reserve.size == @fragments.size
  claim every next in @next { next is not some(index) or 0 <= index < @fragments.size }

pub spec fn Links.has(self, index: Int) -> Bool { 0 <= index < @fragments.size }

pub spec fn Links.has_all(self, indexes: [Int]) -> Bool {
  every index in indexes { @has(index) }
}

pub fn Links.new(take fragments: List<Fragment>) -> Links {
  Links {
    next: List.filled(fragments.size, none),
    has_previous: List.filled(fragments.size, false),
    is_in_reserve: List.filled(fragments.size, false),
    fragments,
  }
}

pub fn Links.can_lead(self, index: Int) -> Bool {
  proved require @has(index)

  @next[index] is none and not @is_in_reserve[index]
}

pub fn Links.can_follow(self, index: Int) -> Bool {
  proved require @has(index)

  not (@has_previous[index] or @is_in_reserve[index])
}

// The fragments that followed no other when this was made, arranged for searching.
pub type Starts { pub readonly indexes: List<Int>, tree: Tree }
  claim @tree.item_count == @indexes.size

pub fn Links.starts_among(self, group: [Int]) -> Starts {
  proved require @has_all(group)
  claim @has_all(result.indexes)

  indexes = group.filter(index => @can_follow(index))
  Starts { tree: Tree(indexes.map(index => Bounds.of(@fragments[index].curve))), indexes }
}

// Returns the fragments that lead to no other.
pub fn Links.ends_among(self, group: [Int]) -> List<Int> {
  proved require @has_all(group)
  claim @has_all(result)

  group.filter(index => @can_lead(index))
}

// Returns the fragments that might follow one, in the path's order from there on.
pub fn Links.candidates(self, from: Int, starts: Starts, fit: Fit) -> List<Int> {
  proved require @has(from), @has_all(starts.indexes)
  claim @has_all(result)

  starts.tree.near(Bounds.of(@fragments[from].curve), fit.widest_gap + fit.reach)
    .map(at => starts.indexes[at])
    .filter(index => @can_follow(index))
    .sorted_by(index => (index <= from, index))
}

// Where there's a choice, as in a passage that's exactly wide enough, the path's order wins.
pub fn Links.join_among(edit self, group: [Int], fit: Fit) {
  proved require @has_all(group)
  claim have_same_origins(@fragments, old @fragments)

  @join_in_order(group, fit)

  starts = @starts_among(group)
  for from in group {
    if not @can_lead(from) { continue }
    for to in @candidates(from, starts, fit) { @try_join(from, to, fit) }
  }
}

// On a closed outline, the last fragment is followed by the first.
fn Links.join_in_order(edit self, group: [Int], fit: Fit) {
  proved require @has_all(group)
  claim have_same_origins(@fragments, old @fragments)

  var first = 0
  for at, from in group {
    outline = @fragments[from].outline
    if group.get(at + 1) is some(to) and @fragments[to].outline == outline {
      @try_join(from, to, fit)
    } else if outline is not none {
      @try_join(from, group[first], fit)
      first = at + 1
    }
  }
}

pub spec fn Links.loose_ends(self) -> Int { @next.count(next => next is none) }

pub spec fn Links.is_loose_end(self, index: Int) -> Bool {
  @has(index) and @next[index] is none and not @is_in_reserve[index]
}

pub spec fn Links.can_join(self, from: Int, to: Int, fit: Fit) -> Bool {
  @is_loose_end(from)
    and @has(to)
    and not (from == to or @has_previous[to] or @is_in_reserve[to])
    and fit.joint(@fragments[from], @fragments[to]) is not none
}

// Connects two fragments if both are free and they can be cut to meet.
pub fn Links.try_join(edit self, from: Int, to: Int, fit: Fit) {
  proved require @has(from), @has(to)
  claim have_same_origins(@fragments, old @fragments)
  claim if (old self).can_join(from, to, fit) { @loose_ends() < (old self).loose_ends() }

  if not (@can_lead(from) and @can_follow(to)) { return }

  (before, after) = (@fragments[from], @fragments[to])
  if from == to {
    if not fit.closes(before.curve) { return }
  } else {
    joint = fit.joint(before, after) else return
    @fragments[from].curve = before.curve.between_positions(0, joint.end)
    @fragments[to].curve = after.curve.between_positions(joint.start, after.curve.length)
  }

  @next[from] = to
  @has_previous[to] = true
}

pub fn Links.keep_in_reserve(edit self, index: Int) {
  proved require @has(index)
  claim identical(@fragments, old @fragments) and @next == old @next

  @is_in_reserve[index] = true
}

// Connects two fragments by way of one that was in reserve.
pub fn Links.join_through(edit self, from: Int, middle: Int, to: Int, fit: Fit) {
  proved require @has(from), @has(middle), @has(to)
  claim have_same_origins(@fragments, old @fragments)

  @is_in_reserve[middle] = false
  @try_join(from, middle, fit)
  @try_join(middle, to, fit)
}

// Returns the indexes of each chain's fragments.
pub fn Links.walks(self) -> List<List<Int>> {
  claim every walk in result { not walk.is_empty() and @has_all(walk) }

  // An open chain starts at a fragment that follows none. Whatever is left is on a closed one.
  var walks = List<List<Int>>(), is_taken = copy @is_in_reserve
  for is_closed in [false, true] {
    for head in 0..@fragments.size {
      if is_taken[head] or @has_previous[head] != is_closed { continue }
      walks.push(@follow(head, edit is_taken))
    }
  }

  walks.sorted_by(walk => walk[0])
}

fn Links.follow(self, head: Int, edit is_taken: [Bool]) -> List<Int> {
  proved require @has(head), is_taken.size == @fragments.size, not is_taken[head]
  claim not result.is_empty() and @has_all(result)

  var walk = List<Int>(), at = head
  while not is_taken[at] {
    decreases is_taken.count(taken => not taken)

    is_taken[at] = true
    walk.push(at)
    at = @next[at] else break
  }

  walk
}
