// Finds the closed chains that go around a grown or shrunk region.
//
// The usual stages go by the side of each segment that the region is on. Where three passes of an
// outline lie together, that can double a stretch of the offset or lose it, which an open path can
// bear but a closed run can't. Then both sides of every segment are offset just as they're drawn,
// and each fragment is tested for which side of the region it's on.

import ../geometry/bounds { Bounds }
import ../geometry/clearance { Remains, whole_spans_within }
import ../geometry/curve { Curve }
import ../geometry/spans { Span }
import ../geometry/tree { Tree }
import ./fragment { Fragment }
import ./input { opposite_of }
import ./link { Chain, link }
import ./miters { Corners, mitered }
import ./precision { Precision }
import ./region { Region }
import ./request { Request }
import ./seal { LooseEnd, seal }
import ./shift { RawOffset, RawPiece, shift, shift_with }
import ./sides { are_in_region }
import ./thin/marks { Marks }
import ./trim { trim }
import ./whiskers { graze_of }

spec fn are_sound(chains: [Chain], region: Region) -> Bool {
  every chain in chains {
    chain.is_closed and every fragment in chain.fragments { region.allows(fragment.origin) }
  }
}

spec fn are_below(fragments: [Fragment], count: Int) -> Bool {
  every fragment in fragments { fragment.origin.is_below(count) }
}

pub fn border_of(region: Region, corners: Corners) -> List<Chain> fails LooseEnd {
  claim if succeeds { are_sound(result, region) }

  (chains, marks) = round_border_of(region)
  if corners is :round { chains } else { mitered(chains, region.seams(), marks, region.request) }
}

// Returns the marks that the chains were trimmed by, too.
fn round_border_of(region: Region) -> (List<Chain>, Marks) fails LooseEnd {
  claim if succeeds { are_sound(result.0, region) }

  if not region.has_sure_sides {
    return (chains_of(fragments_as_drawn(region), region), Marks {})
  }

  raw = shift(region.request)
  (chains_of(trim(raw, region.request), region), raw.marks) catch _ {
    (chains_of(fragments_as_drawn(region), region), Marks {})
  }
}

fn chains_of(take fragments: List<Fragment>, region: Region) -> List<Chain> fails LooseEnd {
  proved require are_below(fragments, region.labels.size)
  claim if succeeds { are_sound(result, region) }

  fragments.retain(fragment => not region.is_dropped(fragment.origin))
  prove every fragment in fragments { region.allows(fragment.origin) }

  seal(without_strays(link(fragments, region.request), region.request), region.request)
}

// A stray chain on the wrong side could be short enough to be closed on itself.
fn without_strays(take chains: List<Chain>, request: Request) -> List<Chain> {
  claim every chain in result {
    any given in old chains { identical(given, chain) }
  }

  if request.distance <= request.sliver() or chains.all(chain => chain.is_closed) { return chains }

  chains.retain(chain => not chain.fragments.is_empty())
  is_inside = are_in_region(chains.map(chain => chain.fragments[0].curve.middle()), request)
  var kept = List<Chain>()
  for at, chain in chains {
    if chain.is_closed or is_inside[at] == (request.side is :left) { kept.push(chain) }
  }

  kept
}

fn fragments_as_drawn(region: Region) -> List<Fragment> {
  claim are_below(result, region.labels.size)

  // A passage that's too narrow by just the slack can lose one of its lines, so this has another.
  precision = Precision { ..region.request.precision, slack: 0.75 * region.request.slack() }
  request = Request { ..region.request, precision }
  front = shift_with(Marks {}, request)
  behind = shift_with(Marks {}, Request { ..request, side: opposite_of(request.side) })
  back = RawOffset {
    ..behind,
    pieces: behind.pieces.reversed()
      .map(piece => RawPiece { ..piece, curve: piece.curve.reversed() }),
  }

  both = trim(front, request) + trim(back, request)
  is_inside = are_in_region(both.map(fragment => fragment.curve.middle()), request)
  var fragments = List<Fragment>()
  for at, fragment in both {
    if is_inside[at] == (request.side is :left) { fragments.push(fragment) }
  }

  without_doubles(renamed(fragments, front.pieces, region), request).map(straightened)
}

// The back of a dropped arc can stick out through a thin tip's other way. Its offset is then named
// after the pieces of that way, starting with those that bend most like it.
fn renamed(fragments: [Fragment], pieces: [RawPiece], region: Region) -> List<Fragment> {
  proved require are_below(fragments, region.labels.size)
  proved require every piece in pieces { piece.origin.is_below(region.labels.size) }
  claim are_below(result, region.labels.size)

  (tree, sliver) = (Tree(pieces.map(piece => Bounds.of(piece.curve))), region.request.sliver())
  var named = fragments.filter(fragment => not region.is_dropped(fragment.origin))
  for fragment in fragments.filter(fragment => region.is_dropped(fragment.origin)) {
    near = tree.near(Bounds.of(fragment.curve), sliver).map(at => pieces[at])
    for piece in near.sorted_by(piece => (piece.curve.curvature - fragment.curve.curvature).abs()) {
      for span in spans_along(fragment.curve, piece.curve, sliver) {
        named.push(Fragment { ..part_of(fragment, span), origin: piece.origin, uncut: piece.curve })
      }
    }
  }

  named
}

// What's named after a line has to be one.
fn straightened(fragment: Fragment) -> Fragment {
  if fragment.curve.is_line() or not fragment.uncut.is_line() { return fragment }
  Fragment { ..fragment, curve: Curve.between(fragment.curve.start, fragment.curve.end, 0.0) }
}

// Cuts from each fragment what an earlier one covers, unless they only overlap where they meet.
fn without_doubles(fragments: [Fragment], request: Request) -> List<Fragment> {
  claim every part in result {
    any fragment in fragments { fragment.origin == part.origin }
  }

  (tree, reach) =
    (Tree(fragments.map(fragment => Bounds.of(fragment.curve))), 2.0 * request.slack())
  var kept = List<Fragment>()
  for at, fragment in fragments {
    var rest = Remains(fragment.curve, tree)
    while rest.next(tree, reach) is some(other) {
      decreases tree.work_left(rest.search)

      if other >= at { continue }
      holes = spans_along(fragment.curve, fragments[other].curve, reach)
      rest.cut(
        holes.filter(hole => hole.to - hole.from >= min(graze_of(request), fragment.curve.length))
      )
    }

    for span in rest.spans { kept.push(part_of(fragment, span)) }
  }

  kept
}

// Returns the stretches of a curve that are near another, and go the same way.
fn spans_along(curve: Curve, other: Curve, reach: F64) -> List<Span> {
  whole_spans_within(curve, other, reach).filter(span => {
    middle = (span.from + span.to) / 2.0
    curve.heading_at(middle).dot(other.heading_at(other.nearest_position(curve.point_at(middle))))
      > 0.0
  })
}

fn part_of(fragment: Fragment, span: Span) -> Fragment {
  Fragment { ..fragment, curve: fragment.curve.between_positions(span.from, span.to) }
}
