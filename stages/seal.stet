// Closes the gaps that rounding leaves in a region's chains.
//
// The true offset of a closed outline has no ends. So where a chain stops, it's either a speck, or
// another starts close by.

import ../geometry/bounds { Bounds }
import ../geometry/curve { Curve }
import ../geometry/plane { Point, distance }
import ../geometry/tree { Tree }
import ./fragment { Fragment }
import ./link { Chain }
import ./request { Request }
import ./shift { Origin }
import ./whiskers { longest_whisker }

// A chain stops here, and none starts near enough.
pub data LooseEnd { at: Point }

data Strand { fragments: List<Fragment> } where not fragments.is_empty()

spec fn has_origin(chains: [Chain], origin: Origin) -> Bool {
  any chain in chains {
    any fragment in chain.fragments { fragment.origin == origin }
  }
}

spec fn are_from(fragments: [Fragment], chains: [Chain]) -> Bool {
  every fragment in fragments { has_origin(chains, fragment.origin) }
}

pub fn seal(chains: [Chain], request: Request) -> List<Chain> fails LooseEnd {
  claim if succeeds {
    every chain in result { chain.is_closed and are_from(chain.fragments, chains) }
  }

  var closed = List<Chain>(), strands = List<Strand>()
  for chain in chains {
    invariant every strand in strands { are_from(strand.fragments, chains) }

    if chain.is_closed {
      closed.push(chain)
    } else if not chain.fragments.is_empty()
        and chain.fragments.sum(fragment => fragment.curve.length) > widest_gap(request) / 4.0 {
      strands.push(Strand { fragments: chain.fragments })
    }
  }

  next = followers(strands, request)
  var is_taken = List.filled(strands.size, false)
  for head in 0..strands.size {
    var fragments = List<Fragment>(), at = head
    while not is_taken[at] {
      invariant are_from(fragments, chains)
      decreases is_taken.count(taken => not taken)

      is_taken[at] = true
      to = next[at] else fail LooseEnd { at: strands[at].end() }
      fragments += strands[at].carried_to(strands[to].start(), request)
      at = to
    }

    if not fragments.is_empty() { closed.push(Chain { fragments, is_closed: true }) }
  }

  closed
}

// A line this long, between two points of the offset, cuts in by no more than half the tolerance.
fn widest_gap(request: Request) -> F64 {
  max(
    request.tolerance(),
    min(longest_whisker(request), (request.distance * request.tolerance()).sqrt()),
  )
}

// Pairs ends with starts, taking the narrowest gaps first.
fn followers(strands: [Strand], request: Request) -> List<Int?> {
  claim result.size == strands.size
  claim every next in result { next is not some(to) or 0 <= to < strands.size }

  starts = Tree(strands.map(strand => Bounds.at(strand.start())))
  var gaps = List<(F64, Int, Int)>()
  for from, strand in strands {
    invariant every gap in gaps { 0 <= gap.1 < strands.size and 0 <= gap.2 < strands.size }

    for to in starts.near(Bounds.at(strand.end()), widest_gap(request)) {
      gaps.push((distance(strand.end(), strands[to].start()), from, to))
    }
  }

  var next: List<Int?> = List.filled(strands.size, none)
  var has_previous = List.filled(strands.size, false)
  for (_, from, to) in gaps.sorted_by(gap => gap.0) {
    if next[from] is none and not has_previous[to] {
      next[from] = to
      has_previous[to] = true
    }
  }

  next
}

fn Strand.start(self) -> Point { @fragments[0].curve.start }

fn Strand.end(self) -> Point { @fragments[@fragments.size - 1].curve.end }

// The last fragment is lengthened or shortened if that gets it there. Otherwise a line is added.
fn Strand.carried_to(self, target: Point, request: Request) -> List<Fragment> {
  claim every part in result {
    any fragment in @fragments { fragment.origin == part.origin }
  }

  last = @fragments[@fragments.size - 1]
  curve = last.curve
  length = curve.length + curve.heading_at(curve.length).dot(target - curve.end)
  if length > 0.0 and distance(curve.point_at(length), target) <= request.sliver() {
    @fragments[..@fragments.size - 1]
      + [Fragment { ..last, curve: curve.between_positions(0, length) }]
  } else {
    @fragments + [Fragment { ..last, curve: Curve.between(curve.end, target, 0.0) }]
  }
}
