// A tree of rectangles, for finding the curves that are near another.

import ./bounds { Bounds }
import ./plane { point }

// The root comes first, and each branch is followed by its first child.
pub type Tree { nodes: List<Node>, pub readonly item_count: Int }
  claim are_linked(@nodes, @nodes.size, @item_count)

data Node { bounds: Bounds, kind: Kind }

type Kind = leaf(Int) | branch(Int)  // These hold an item's index, and the second child's.

// Returns true if each leaf names an item, and each branch's children come after it.
spec fn are_linked(nodes: [Node], node_count: Int, item_count: Int) -> Bool {
  every at, node in nodes {
    match node.kind {
      :leaf(index) => 0 <= index < item_count
      :branch(second) => at < second < node_count
    }
  }
}

// The nodes that a search has yet to look into.
pub type Search { pending: List<Int> }

// The range of the parts that go under one node.
data Subtree { from: Int, to: Int }

// A subtree with n leaves has 2n - 1 nodes.
spec fn Subtree.node_count(self) -> Int { 2 * (@to - @from) - 1 }

pub fn Tree.new(take items: List<Bounds>) -> Tree {
  claim result.item_count == (old items).size

  item_count = items.size
  if item_count == 0 { return Tree { nodes: [], item_count } }

  node_count = 2 * item_count - 1
  var parts = items, indexes = List.filled_by(item_count, index => index), nodes = List<Node>()
  var unbuilt: List<Subtree> = [Subtree { from: 0, to: item_count }]
  for at in 0..node_count {
    invariant nodes.size == at and are_linked(nodes, node_count, item_count)
    invariant every index in indexes { 0 <= index < item_count }
    invariant every subtree in unbuilt { 0 <= subtree.from < subtree.to <= item_count }
    invariant at + unbuilt.sum(subtree => subtree.node_count()) == node_count

    Subtree { from, to } = unbuilt.pop() else never
    if to - from == 1 {
      nodes.push(Node { bounds: parts[from], kind: :leaf(indexes[from]) })
      continue
    }

    bounds = Bounds.around(parts[from..to])
    count = split(bounds, edit parts[from..to], edit indexes[from..to])
    nodes.push(Node { bounds, kind: :branch(at + 2 * count) })
    unbuilt.push(Subtree { from: from + count, to })
    unbuilt.push(Subtree { from, to: from + count })
  }

  Tree { nodes, item_count }
}

// Moves the parts that are on one side of the middle to the front, and returns how many they are.
fn split(bounds: Bounds, edit parts: [Bounds], edit indexes: [Int]) -> Int {
  require parts.size >= 2, indexes.size == parts.size
  claim 0 < result < parts.size
  claim every index in indexes { (old indexes).has(index) }

  var low = bounds.locate(parts[0].center), high = low
  for part in parts {
    low = low.min(bounds.locate(part.center))
    high = high.max(bounds.locate(part.center))
  }

  direction = if high.x - low.x >= high.y - low.y { point(1, 0) } else { point(0, 1) }
  middle = direction.dot(low + high) / 2.0
  var count = 0
  for index in 0..parts.size {
    if direction.dot(bounds.locate(parts[index].center)) < middle {
      parts.swap(count, index)
      indexes.swap(count, index)
      count += 1
    }
  }

  // Any split is correct. This one keeps the tree shallow when the parts are bunched together.
  least = parts.size / 16 + 1
  if count == 0 { parts.size / 2 } else { count.clamp(least, parts.size - least) }
}

// Returns true if the search is one of this tree's.
pub spec fn Tree.owns(self, search: Search) -> Bool {
  every at in search.pending { 0 <= at < @nodes.size }
}

// Returns how many more nodes a search could look at.
pub spec fn Tree.work_left(self, search: Search) -> Int {
  claim result >= 0

  search.pending.sum(at => count_under(@nodes, at))
}

spec fn count_under(nodes: [Node], at: Int) -> Int {
  claim result >= 1
  decreases max(nodes.size - at, 0)

  if nodes.get(at) is some(node) and node.kind is :branch(second) and at < second {
    1 + count_under(nodes, at + 1) + count_under(nodes, second)
  } else {
    1
  }
}

pub fn Tree.search(self) -> Search {
  claim @owns(result)

  Search { pending: if @nodes.is_empty() { [] } else { [0] } }
}

// Returns the index of another item that may be within `radius` of the target, tending to give the
// nearest first. The target can shrink from one call to the next, which spares some of the work.
pub fn Tree.next(self, edit search: Search, target: Bounds, radius: F64) -> Int? {
  proved require @owns(search)
  claim @owns(search)
  claim if result is some(index) { 0 <= index < @item_count }
  claim result is none or @work_left(search) < @work_left(old search)

  while search.pending.pop() is some(at) {
    invariant @work_left(search) <= @work_left(old search)
    decreases @work_left(search)

    node = @nodes[at]
    if node.bounds.gap_squared(target) > radius * radius { continue }

    match node.kind {
      :leaf(index) => return index
      :branch(second) => {
        (near, far) = @nearest_first(at + 1, second, target)
        search.pending.push(far)
        search.pending.push(near)
      }
    }
  }

  none
}

fn Tree.nearest_first(self, a: Int, b: Int, target: Bounds) -> (Int, Int) {
  require 0 <= a < @nodes.size, 0 <= b < @nodes.size

  (to_a, to_b) = (@nodes[a].bounds.center - target.center, @nodes[b].bounds.center - target.center)
  if to_a.length_squared() <= to_b.length_squared() { (a, b) } else { (b, a) }
}

// Returns the index of every item within `radius` of the target, and perhaps of some others.
pub fn Tree.near(self, target: Bounds, radius: F64) -> List<Int> {
  claim every index in result { 0 <= index < @item_count }
  claim terminates

  var search = @search(), found = List<Int>()
  while @next(edit search, target, radius) is some(index) {
    decreases @work_left(search)

    found.push(index)
  }

  found
}
