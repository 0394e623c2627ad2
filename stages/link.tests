import math { tau }
import ../geometry/plane { point }
import ./request { Path, Segment, Side }
import ./shift { Origin, shift }
import ./trim { trim }

fn chains_of(segments: [Segment], side: Side, by: F64) -> List<Chain> {
  request = Request(Path { start: point(0, 0), segments }, side, by, none)
  link(trim(shift(request).pieces, request), request)
}

fn lines(corners: [(F64, F64)]) -> List<Segment> {
  corners.map(((x, y)) => Segment.line_to(point(x, y)))
}

fn Chain.origins(self) -> List<Origin> { @fragments.map(fragment => fragment.origin) }

test "a chain steps over a notch that's too narrow to enter" {
  notch = lines([(5, 0), (5, -5), (6, -5), (6, 0), (11, 0)])
  [chain] = chains_of(notch, :left, 1) else panic("one chain")
  expect chain.origins() == [:segment(0), :corner(1), :corner(4), :segment(4)]
  expect not chain.is_closed
}

test "a pocket behind a narrow neck gets a closed chain of its own" {
  flask = lines([(5, 0), (5, -3), (1, -3), (1, -9), (10, -9), (10, -3), (6, -3), (6, 0), (11, 0)])
  [outside, pocket] = chains_of(flask, :left, 1) else panic("two chains")
  expect outside.origins() == [:segment(0), :corner(1), :corner(8), :segment(8)]
  expect pocket.is_closed and not outside.is_closed
}

test "a full circle closes on itself" {
  [chain] = chains_of([:arc_around(point(0, 3), tau)], each(Side.all), 1) else panic("one chain")
  expect chain.is_closed and chain.origins() == [:segment(0)]
}

test "where the path crosses itself, a chain can go back to an earlier segment" {
  cross = lines([(20, 0), (20, 10), (10, 10), (10, -10)])
  chains = chains_of(cross, :left, 1)
  expect chains.map(chain => chain.origins())
    == [[:segment(0)], [:segment(0), :segment(1), :segment(2), :segment(3)], [:segment(3)]]
  expect chains.map(chain => chain.is_closed) == [false, true, false]
}

test "a corner of any shallowness leaves one chain" {
  rise = each(1.0, -1.0) * 10.0.powi(-each(0..18))
  expect chains_of(lines([(5, 0), (10, rise)]), :left, 1).size == 1
}

test "a passage that closes very gradually leaves one chain" {
  taper = 10.0.powi(-each(1..14))
  wedge = lines([(9, taper), (9, 2.0 - taper), (-3, 2.0 + taper)])
  expect chains_of([:line_to(point(1, 0))] + wedge, :left, 1).size == 1
}
