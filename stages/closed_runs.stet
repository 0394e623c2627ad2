// Turns a closed chain into the run that the caller gets for a region.

import ../geometry/plane { Point }
import ./link { Chain }
import ./region { Region }
import ./runs { Piece, Shape, run_of }
import ./shift { Origin }

// The origin goes by the outline as it was drawn, even if the piece runs the other way.
pub data RegionPiece { outline: Int, origin: Origin, start: Point, end: Point, shape: Shape }

// Each piece starts exactly where the one before it ends, and the first where the last does.
pub type ClosedRun { pub readonly pieces: List<RegionPiece> }
  claim not @pieces.is_empty()
  claim every index in 1..@pieces.size { identical(@pieces[index].start, @pieces[index - 1].end) }
  claim identical(@pieces[0].start, @pieces[@pieces.size - 1].end)

pub fn ClosedRun.length(self) -> F64 { @pieces.sum(piece => piece.length()) }

pub fn RegionPiece.length(self) -> F64 { @plain().length() }

// Returns the point that's a fraction of the way along, from 0 at the start to 1 at the end.
pub fn RegionPiece.point_at(self, fraction: F64) -> Point { @plain().point_at(fraction) }

fn RegionPiece.plain(self) -> Piece {
  Piece { origin: @origin, start: @start, end: @end, shape: @shape }
}

// Returns none if the run would be no longer than half the tolerance.
pub fn closed_run_of(chain: Chain, region: Region) -> ClosedRun? {
  proved require chain.is_closed
  proved require every fragment in chain.fragments { fragment.origin.is_below(region.labels.size) }
  claim if result is some(run) {
    every piece in run.pieces {
      any fragment in chain.fragments {
        region.name_of(fragment.origin) == (piece.outline, piece.origin)
      }
    }
  }

  run = try run_of(chain, region.request)
  pieces = run.pieces.map(piece => {
    (outline, origin) = region.name_of(piece.origin)
    RegionPiece { outline, origin, start: piece.start, end: piece.end, shape: piece.shape }
  })

  ClosedRun { pieces }
}
