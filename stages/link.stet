// Decides which fragment follows which, and cuts each pair so that they meet.
//
// The surest joins are made first. links.stet records them, joint.stet finds where two fragments
// meet, scraps.stet fills the gaps that are left, and whiskers.stet cleans up the chains' ends.

import ./fragment { Fragment, are_from }
import ./joint { Fit }
import ./links { Links }
import ./request { Request }
import ./scraps { fill_gaps }
import ./whiskers { graze_of, without_whiskers }

// Fragments that each end where the next starts, give or take rounding.
pub data Chain { fragments: List<Fragment>, is_closed: Bool }

// Returns the chains in the order of their first fragments along the path, without mere specks.
pub fn link(take fragments: List<Fragment>, request: Request) -> List<Chain> {
  claim every chain in result { are_from(chain.fragments, old fragments) }

  reach = 4.0 * request.slack()
  exact = Fit { reach, graze: graze_of(request), widest_gap: reach }

  // A scrap that gains no more than the reach is left out, so the gap that it leaves can be that
  // wide, and wider by rounding. At the finest tolerance, a sliver alone would only equal the
  // reach.
  loose = Fit { ..exact, widest_gap: max(request.sliver(), reach + request.slack()) }

  // Scraps may lead nowhere, so they only get to fill the gaps that the other fragments leave.
  all = List.filled_by(fragments.size, index => index)
  solid = all.filter(index => not exact.is_scrap(fragments[index]))
  var links = Links(fragments)
  links.join_among(solid, exact)
  links.join_among(solid, loose)
  fill_gaps(edit links, all, exact, loose)

  links.walks().filter_map(walk => chain_of(walk, links, request))
}

// Returns none if the chain is only a speck.
fn chain_of(walk: [Int], links: Links, request: Request) -> Chain? {
  proved require not walk.is_empty(), links.has_all(walk)
  claim if result is some(chain) { are_from(chain.fragments, links.fragments) }

  fragments = walk.map(index => links.fragments[index])
  shaved = without_whiskers(fragments, request)
  if shaved.sum(fragment => fragment.curve.length) <= 4.0 * request.sliver() { return none }

  is_closed = links.has_previous[walk[0]]
  Chain { fragments: if is_closed { fragments[..] } else { shaved }, is_closed }
}
