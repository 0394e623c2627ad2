// Fills the gaps between chains with scraps: the fragments that are tiny, or may not be needed.
//
// Where the path's points are very close together, many scraps overlap in no useful order. One that
// only doubles a chain would make a stray chain of its own, so it's kept in reserve as a last
// resort.

import ../geometry/bounds { Bounds }
import ../geometry/tree { Tree }
import ./fragment { have_same_origins }
import ./joint { Fit }
import ./links { Links }

pub fn fill_gaps(edit links: Links, all: [Int], exact: Fit, loose: Fit) {
  proved require links.has_all(all)
  claim have_same_origins(links.fragments, old links.fragments)

  extend_chains(edit links, all, exact)
  links.join_among(all, loose)
  join_through_reserve(edit links, all, exact)
}

// Carries each chain on through the scraps. Each step takes the one that gets furthest.
fn extend_chains(edit links: Links, all: [Int], fit: Fit) {
  proved require links.has_all(all)
  claim have_same_origins(links.fragments, old links.fragments)
  claim terminates

  starts = links.starts_among(all)
  for first in all {
    var from = first
    while not links.is_in_reserve[from] {
      decreases links.loose_ends()

      others = links.candidates(from, starts, fit).filter(index => index != from)
      for index in others {
        if is_passed(links, index, from, fit) { links.keep_in_reserve(index) }
      }

      if not links.can_lead(from) { break }

      to = best_follower(links, from, others, fit) else break
      links.try_join(from, to, fit)
      from = to
    }
  }
}

// Returns true for an unused scrap that gets no further than a fragment of a chain already does.
fn is_passed(links: Links, index: Int, by: Int, fit: Fit) -> Bool {
  proved require links.has(index), links.has(by)

  (scrap, path) = (links.fragments[index], links.fragments[by].curve)
  if not (fit.is_scrap(scrap) and links.can_lead(index) and fit.merges_into(scrap.curve, path)) {
    return false
  }

  // If nothing leads to that fragment yet, then a scrap that starts before it may be what does.
  links.has_previous[by] or path.distance_to(scrap.curve.start) <= fit.reach
}

// Returns the one of `others` that would take a chain furthest, if any can be joined on.
fn best_follower(links: Links, from: Int, others: [Int], fit: Fit) -> Int? {
  proved require links.is_loose_end(from), links.has_all(others), not others.has(from)
  claim if result is some(to) { links.can_join(from, to, fit) }

  var best: Int? = none, most = 0.0
  for to in others {
    if not links.can_follow(to) { continue }
    gain = fit.gain(links.fragments[from], links.fragments[to]) else continue
    if best is none or gain > most {
      best = to
      most = gain
    }
  }

  best
}

// A scrap in reserve ends on a chain, but it may come from before that chain's start, as it does
// when it closes a small loop. That only shows once the others are joined, by the gap that's still
// there.
fn join_through_reserve(edit links: Links, all: [Int], fit: Fit) {
  proved require links.has_all(all)
  claim have_same_origins(links.fragments, old links.fragments)

  reserve = all.filter(index => links.is_in_reserve[index])
  if reserve.is_empty() { return }

  ends = links.ends_among(all)
  tree = Tree(ends.map(index => Bounds.at(links.fragments[index].curve.end)))
  starts = links.starts_among(all)
  for scrap in reserve {
    for at in tree.near(Bounds.of(links.fragments[scrap].curve), fit.graze) {
      from = ends[at]
      if not (links.is_in_reserve[scrap] and links.can_lead(from)) { continue }

      to = links.candidates(scrap, starts, fit).first_where(index => {
        fit.spans_gap(links.fragments[from], links.fragments[scrap], links.fragments[index])
      }) else continue

      links.join_through(from, scrap, to, fit)
    }
  }
}
