// A tree of rectangles, for finding the curves that are near another.

import ./bounds { Bounds }
import ./plane { point }

// The root comes first, and each branch is followed by its first child.
pub type Tree { nodes: List<Node> }

data Node { bounds: Bounds, kind: Kind }

type Kind = leaf(Int) | branch(Int)  // These hold an item's index, and the second child's.

// The nodes that a search has yet to look into.
pub type Search { pending: List<Int> }

pub fn Tree.new(take items: List<Bounds>) -> Tree {
  var tree = Tree { nodes: [] }
  var parts = items, indexes = List.filled_by(parts.size, index => index)
  if not parts.is_empty() { tree.add_subtree(edit parts, edit indexes) }
  tree
}

// allow(deep-input): each level leaves out at least a sixteenth of the parts.
fn Tree.add_subtree(edit self, edit parts: [Bounds], edit indexes: [Int]) {
  require not parts.is_empty()
  claim terminates

  if parts.size == 1 {
    return @nodes.push(Node { bounds: parts[0], kind: :leaf(indexes[0]) })
  }

  bounds = Bounds.around(parts)
  count = split(bounds, edit parts, edit indexes)

  // A subtree with n leaves has 2n - 1 nodes.
  @nodes.push(Node { bounds, kind: :branch(@nodes.size + 2 * count) })
  @add_subtree(edit parts[..count], edit indexes[..count])
  @add_subtree(edit parts[count..], edit indexes[count..])
}

// Moves the parts that are on one side of the middle to the front, and returns how many they are.
fn split(bounds: Bounds, edit parts: [Bounds], edit indexes: [Int]) -> Int {
  require parts.size >= 2
  claim 0 < result < parts.size

  var low = bounds.locate(parts[0].center), high = low
  for part in parts {
    low = low.min(bounds.locate(part.center))
    high = high.max(bounds.locate(part.center))
  }

  direction = if high.x - low.x >= high.y - low.y { point(1, 0) } else { point(0, 1) }
  middle = direction.dot(low + high) / 2.0
  var count = 0
  for index in 0..parts.size {
    if direction.dot(bounds.locate(parts[index].center)) < middle {
      parts.swap(count, index)
      indexes.swap(count, index)
      count += 1
    }
  }

  // Any split is correct. This one keeps the tree shallow when the parts are bunched together.
  least = parts.size / 16 + 1
  if count == 0 { parts.size / 2 } else { count.clamp(least, parts.size - least) }
}

pub fn Tree.search(self) -> Search {
  Search { pending: if @nodes.is_empty() { [] } else { [0] } }
}

// Returns the index of another item that may be within `radius` of the target, tending to give the
// nearest first. The target can shrink from one call to the next, which spares some of the work.
pub fn Tree.next(self, edit search: Search, target: Bounds, radius: F64) -> Int? {
  while search.pending.pop() is some(at) {
    node = @nodes[at]
    if node.bounds.gap_squared(target) > radius * radius { continue }

    match node.kind {
      :leaf(index) => return index
      :branch(second) => {
        (near, far) = @nearest_first(at + 1, second, target)
        search.pending.push(far)
        search.pending.push(near)
      }
    }
  }

  none
}

fn Tree.nearest_first(self, a: Int, b: Int, target: Bounds) -> (Int, Int) {
  (to_a, to_b) = (@nodes[a].bounds.center - target.center, @nodes[b].bounds.center - target.center)
  if to_a.length_squared() <= to_b.length_squared() { (a, b) } else { (b, a) }
}

// Returns the index of every item within `radius` of the target, and perhaps of some others.
pub fn Tree.near(self, target: Bounds, radius: F64) -> List<Int> {
  var search = @search(), found = List<Int>()
  while @next(edit search, target, radius) is some(index) { found.push(index) }
  found
}
