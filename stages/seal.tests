import math { tau }
import ../geometry/plane { point }
import ./precision { Precision }

fn open_chain(curves: [Curve]) -> Chain {
  fragments =
    curves.map(curve => Fragment { origin: :segment(0), curve, uncut: curve, is_whisker: false })
  Chain { fragments, is_closed: false }
}

// A stretch of the unit circle.
fn bow(from: F64, to: F64) -> Chain {
  open_chain([Curve.around(point(from.cos(), from.sin()), point(0, 0), to - from)])
}

// Here a gap may be up to 0.01 wide.
fn lengths(chains: [Chain]) -> List<List<F64>> {
  request = Request.around([], :left, 1, Precision { tolerance: 1e-4, slack: 1e-6 })
  seal(chains, request).map(chain => chain.fragments.map(part => part.curve.length.round_to(6)))
}

test "a chain is lengthened or shortened to meet the nearest start" {
  expect lengths([bow(0, 0.995), bow(3, tau), bow(1, 3.005)]) == [[1.0, 2.0, 3.283185]]
}

test "a gap to one side gets a line" {
  expect lengths([
    open_chain([
      Curve.between(point(0, 0), point(3, 0), 0),
      Curve.between(point(3, 0), point(0, 0.001), 0),
    ]),
  ]) == [[3.0, 3.0, 0.001]]
}

test "a speck is dropped" { expect lengths([bow(0, 0.002)]) == [] }

test "a wide gap is never cut across" { expect lengths([bow(0.011, tau)]) fails LooseEnd { .. } }
