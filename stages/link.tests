import math { tau }
import ../geometry/curve { Curve }
import ../geometry/plane { point }
import ../geometry/tree { Tree }
import ../tests/drawing { lines }
import ./input { Path, Segment, Side }
import ./precision { Precision }
import ./shift { Origin, shift }
import ./trim { trim }

fn chains_of(segments: [Segment], side: Side, by: F64) -> List<Chain> {
  request = Request(Path { start: point(0, 0), segments }, side, by, none)
  link(trim(shift(request), request), request)
}

fn Chain.origins(self) -> List<Origin> { @fragments.map(fragment => fragment.origin) }

test "a chain steps over a notch that's too narrow to enter" {
  notch = lines([(5, 0), (5, -5), (6, -5), (6, 0), (11, 0)])
  [chain] = chains_of(notch, :left, 1) else panic("one chain")
  expect chain.origins() == [:segment(0), :corner(1), :corner(4), :segment(4)]
  expect not chain.is_closed
}

test "a pocket behind a narrow neck gets a closed chain of its own" {
  flask = lines([(5, 0), (5, -3), (1, -3), (1, -9), (10, -9), (10, -3), (6, -3), (6, 0), (11, 0)])
  [outside, pocket] = chains_of(flask, :left, 1) else panic("two chains")
  expect outside.origins() == [:segment(0), :corner(1), :corner(8), :segment(8)]
  expect pocket.is_closed and not outside.is_closed
}

test "a full circle closes on itself" {
  [chain] = chains_of([:arc_around(point(0, 3), tau)], each(Side.all), 1) else panic("one chain")
  expect chain.is_closed and chain.origins() == [:segment(0)]
}

test "where the path crosses itself, a chain can go back to an earlier segment" {
  cross = lines([(20, 0), (20, 10), (10, 10), (10, -10)])
  chains = chains_of(cross, :left, 1)
  expect chains.map(chain => chain.origins())
    == [[:segment(0)], [:segment(0), :segment(1), :segment(2), :segment(3)], [:segment(3)]]
  expect chains.map(chain => chain.is_closed) == [false, true, false]
}

test "a corner of any shallowness leaves one chain" {
  rise = each(1.0, -1.0) * 10.0.powi(-each(0..18))
  expect chains_of(lines([(5, 0), (10, rise)]), :left, 1).size == 1
}

test "a passage that closes very gradually leaves one chain" {
  taper = 10.0.powi(-each(1..14))
  wedge = lines([(9, taper), (9, 2.0 - taper), (-3, 2.0 + taper)])
  expect chains_of([:line_to(point(1, 0))] + wedge, :left, 1).size == 1
}

fn chains_around(outlines: [List<Curve>], by: F64) -> List<Chain> {
  request = Request.around(outlines, :right, by, Precision { tolerance: 1e-6, slack: 1e-12 })
  link(trim(shift(request), request), request)
}

test "a closed outline's start is bridged like any corner" {
  (west, east) = (point(0, 0), point(9, 0))
  lens: List<Curve> = [Curve.between(west, east, 1), Curve.between(east, west, 1)]
  [chain] = chains_around([lens], 1) else panic("one chain")
  expect chain.is_closed and chain.origins() == [:corner(0), :segment(0), :corner(1), :segment(1)]
}

test "offsets that touch at their outlines' starts each keep to their own outline" {
  circles = [-1.0, 1.0].map(x => List.filled(1, Curve.around(point(x, 0), point(3.0 * x, 0), tau)))
  chains = chains_around(circles, 1)
  expect chains.map(chain => chain.origins()) == [[:segment(0)], [:segment(1)]]
  expect chains.all(chain => chain.is_closed)
}

test "a thin tip is followed across an outline's start" {
  spike = [(0.0, 9.0), (-1e-8, 5.0), (1e-8, 0.0), (-9.0, -9.0), (9.0, -9.0), (-1e-8, 0.0)]
  start = each(0..6)
  corners = List.filled_by(7, at => spike[(start + at) % 6]).map(((x, y)) => point(x, y))
  outline = List.filled_by(6, at => Curve.between(corners[at], corners[at + 1], 0))
  [chain] = chains_around([outline], 1) else panic("one chain")
  expect chain.is_closed and chain.origins().has(:corner((6 - start) % 6))
}

// A stretch of the x axis.
fn dash(from: F64, to: F64, is_whisker: Bool = false) -> Fragment {
  curve = Curve.between(point(from, 0), point(to, 0), 0)
  Fragment { origin: :segment(0), curve, uncut: curve, is_whisker }
}

// Here a sliver is 0.001, a scrap is up to 0.008 long, and up to 0.512 of whiskers can go.
fn spans_of(dashes: [Fragment]) -> List<List<(F64, F64)>> {
  request = Request {
    source: [],
    tree: Tree([]),
    side: :left,
    distance: 1.0,
    precision: Precision { tolerance: 0.008, slack: 1e-6 },
  }

  link(dashes, request).map(chain => chain.fragments.map(fragment => {
    (fragment.curve.start.x.round_to(6), fragment.curve.end.x.round_to(6))
  }))
}

test "a gap is closed only if it's no wider than a sliver" {
  end = each(1.007, 2.0)
  expect spans_of([dash(0, 1), dash(1.0009, end)]).size == 1
  expect spans_of([dash(0, 1), dash(1.0011, end)]).size == 2
}

test "a scrap that leads nowhere doesn't keep a gap open" {
  spur = Curve.between(point(1, 0), point(1, 0.003), 0)
  scrap = Fragment { origin: :segment(0), curve: spur, uncut: spur, is_whisker: false }
  expect spans_of([dash(0, 1), scrap, dash(1.0009, 2)]) == [[(0.0, 1.0), (1.0009, 2.0)]]
}

test "fragments that overlap for a long way are cut to meet" {
  expect spans_of([dash(0, 2), dash(1, 3)]) == [[(0.0, 1.0), (1.0, 3.0)]]
}

test "of several scraps, a chain takes the one that gets furthest" {
  expect spans_of([dash(0, 1), dash(1, 1.002), dash(1, 1.006), dash(1, 1.004)])
    == [[(0.0, 1.0), (1.0, 1.006)]]
}

test "a chain of nothing but whiskers loses only its ends" {
  whiskers = List.filled_by(5, index => dash(F64(index) / 2.0, F64(index + 1) / 2.0, true))
  expect spans_of(whiskers) == [[(0.5, 1.0), (1.0, 1.5), (1.5, 2.0)]]
}

test "short whiskers that get somewhere are all kept" {
  whiskers = List.filled_by(5, index => dash(F64(index) / 250.0, F64(index + 1) / 250.0, true))
  expect spans_of(whiskers) is [chain] and chain.size == 5
}

test "a tiny fragment doesn't pass for a full circle" {
  expect not Fit { reach: 0.1, graze: 0.1, widest_gap: 0.1 }.closes(dash(0, 0.01).curve)
}
