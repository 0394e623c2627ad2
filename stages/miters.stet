// Brings outer corners to a point, by putting two lines in the place of each one's bridge.
//
// This comes after trimming and linking, so that a point can't cut or reroute anything else.

import math { pi }
import ../geometry/bounds { Bounds }
import ../geometry/curve { Curve }
import ../geometry/plane { distance }
import ../geometry/tree { Tree }
import ./fragment { Fragment, are_from }
import ./link { Chain }
import ./margin { Probe, far_spans }
import ./request { Request }
import ./thin/marks { Marks }

pub type Corners = round | pointed

// A point is never more than this many times the distance from its corner.
const miter_limit = 4.0

// The two lines that meet at a corner's point.
data Miter { first: Curve, second: Curve }

// Returns true if two chains differ only in what their corners have.
spec fn differs_only_at_corners(after: Chain, before: Chain) -> Bool {
  after.is_closed == before.is_closed
    and are_from(after.fragments, before.fragments)
    and identical(from_segments(after.fragments), from_segments(before.fragments))
}

spec fn from_segments(fragments: [Fragment]) -> List<Fragment> {
  fragments.filter(fragment => fragment.origin is :segment(_))
}

// The marks are those that the chains were trimmed by. A seam is the index of a corner that the
// caller didn't draw, whose bridge is left alone.
pub fn mitered(chains: [Chain], seams: Set<Int>, marks: Marks, request: Request) -> List<Chain> {
  proved require every chain in chains {
    every fragment in chain.fragments { fragment.origin.is_below(request.source.size) }
  }

  claim result.size == chains.size
  claim every at, chain in result { differs_only_at_corners(chain, chains[at]) }

  offered = chains.map(chain => chain.fragments.map(part => miter_of(part, seams, marks, request)))

  // Runs lie along the source's margin, so a line that's clear of that can only cross another
  // miter. Then both go, or else the order of the outlines would decide which one stays.
  rivals = Rivals(offered.flat_map(miters => miters.filter_map(miter => miter)), request.slack())
  List.filled_by(chains.size, at => chain_with(chains[at], offered[at], rivals))
}

fn chain_with(chain: Chain, miters: [Miter?], rivals: Rivals) -> Chain {
  proved require miters.size == chain.fragments.size
  proved require every at, miter in miters {
    miter is none or chain.fragments[at].origin is :corner(_)
  }

  claim differs_only_at_corners(result, chain)

  var fragments = List<Fragment>()
  for at, fragment in chain.fragments {
    if miters[at] is some(miter) and not rivals.cross(miter) {
      fragments.push(Fragment { ..fragment, curve: miter.first })
      fragments.push(Fragment { ..fragment, curve: miter.second })
    } else {
      fragments.push(fragment)
    }
  }

  Chain { fragments, is_closed: chain.is_closed }
}

// Returns none unless the fragment is a whole bridge, and the source leaves room for its point.
fn miter_of(fragment: Fragment, seams: Set<Int>, marks: Marks, request: Request) -> Miter? {
  proved require fragment.origin.is_below(request.source.size)
  claim result is none or fragment.origin is :corner(_)

  :corner(index) = fragment.origin else return none
  is_trimmed = fragment.uncut.length - fragment.curve.length > request.sliver()
  if is_trimmed or seams.has(index) { return none }

  miter = try Miter.around(fragment.curve)
  reach = distance(request.source[index].start, miter.first.end)
  if not (reach <= miter_limit * request.distance + request.slack()) { return none }

  // A slighter corner's bridge can be too short for a run to keep, and its lines might add one.
  if reach - request.distance <= 0.75 * request.tolerance() { return none }

  // A bridge may itself end a slack too near, where it was cut.
  margin = request.distance - 2.0 * request.slack()
  is_clear = miter.lines().all(line => {
    clear = far_spans(Probe { curve: line, margin }, marks, request)
    clear is [span] and span.to - span.from == line.length
  })

  if is_clear { miter } else { none }
}

// Returns the tangents at an arc's ends, up to where they meet. They don't for half a turn or more.
fn Miter.around(arc: Curve) -> Miter? {
  sweep = arc.sweep()
  if not (0.0 < sweep.abs() < pi) { return none }

  first = Curve(arc.start, arc.heading, 0, (sweep / 2.0).tan() / arc.curvature)
  Miter { first, second: Curve.between(first.end, arc.end, 0) }
}

fn Miter.lines(self) -> [Curve; 2] { [@first, @second] }

fn Miter.bounds(self) -> Bounds { Bounds.around([Bounds.of(@first), Bounds.of(@second)]) }

// All of the miters that the source leaves room for, arranged for searching.
type Rivals { miters: List<Miter>, tree: Tree, slack: F64 }
  claim @tree.item_count == @miters.size

fn Rivals.new(take miters: List<Miter>, slack: F64) -> Rivals {
  Rivals { tree: Tree(miters.map(Miter.bounds)), miters, slack }
}

// Lines that only touch, or lie along each other, don't cross. So no miter crosses itself, or its
// double where the path retraces a corner.
fn Rivals.cross(self, miter: Miter) -> Bool {
  @tree.near(miter.bounds(), @slack).any(at => {
    miter.lines().any(one => {
      @miters[at].lines()
        .any(other => straddles(one, other, @slack) and straddles(other, one, @slack))
    })
  })
}

// Returns true if a line's ends are on opposite sides of another line, each by more than the slack.
fn straddles(line: Curve, other: Curve, slack: F64) -> Bool {
  (start, end) =
    (other.heading.cross(line.start - other.start), other.heading.cross(line.end - other.start))
  min(start, end) < -slack and max(start, end) > slack
}
