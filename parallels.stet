// Offsets an open path of lines and circular arcs to one side, or grows or shrinks a region, and
// trims away the false loops that appear in tight bends and narrow passages.

pub module

// Whatever numbers a caller passes, they get an offset or a Problem.
must not panic
must terminate

import ./geometry/plane
import ./stages/border { border_of }
import ./stages/closed_runs { closed_run_of }
import ./stages/input
import ./stages/link { Chain, link }
import ./stages/miters { mitered }
import ./stages/ranges { is_sound }
import ./stages/region { Region }
import ./stages/request { Request }
import ./stages/runs { run_of }
import ./stages/segments { radius_left }
import ./stages/shift { RawOffset, index_in, shift }
import ./stages/trim { trim }

pub type Point = plane.Point
pub type Path = input.Path
pub type Segment = input.Segment
pub type Side = input.Side
pub type Corners = miters.Corners
pub type Problem = input.Problem
pub type Run = runs.Run
pub type Piece = runs.Piece
pub type Shape = runs.Shape
pub type Arc = runs.Arc
pub type Origin = shift.Origin
pub type Resize = region.Resize
pub type SegmentId = region.SegmentId
pub type RegionProblem = region.RegionProblem
pub type ClosedRun = closed_runs.ClosedRun
pub type RegionPiece = closed_runs.RegionPiece

pub data Offset {
  runs: List<Run>,       // Each goes in the path's direction.
  collapsed: List<Int>,  // The indexes of the arcs that were dropped for having no radius left.
  tolerance: F64,        // No point of a run is nearer the path than the distance less this.
}

pub data RegionOffset {
  runs: List<ClosedRun>,  // Each has the grown or shrunk region on its left.
  collapsed: List<SegmentId>,  // The arcs that were dropped for having no radius left.
  tolerance: F64,  // No point of a run is nearer an outline than the distance less this.
}

pub fn point(x: F64, y: F64) -> Point { plane.point(x, y) }

// Returns the curve that runs `distance` to one side of the path, without the parts that come
// nearer than that to any of it. There may be any number of runs, including none.
//
// The default tolerance is a millionth of the distance, or the finest that floats can keep at the
// path's size if that's coarser.
//
// With pointed corners, each outer corner's arc gives way to two lines that meet at a point. It
// stays if it was trimmed, if there's no room, or if the point would be over four distances away.
pub fn offset(
  path: Path,
  side: Side,
  distance: F64,
  tolerance: F64? = none,
  corners: Corners = :round,
) -> Offset fails Problem {
  spec is_in_range = is_sound(path) and 0.0 <= distance <= 1e100

  claim if succeeds { is_in_range }
  claim if is_in_range and tolerance is none { succeeds }

  // The caller's tolerance is the one that's stated, unless it's refused for a reason.
  claim if succeeds and tolerance is some(given) {
    result.tolerance == given and 0.0 < given <= 1e100
  }

  claim if is_in_range and tolerance is some(given) and 0.0 < given <= 1e100 {
    succeeds or (fails :tolerance_too_fine(finest) and given < finest)
  }

  claim if succeeds {
    every run in result.runs {
      every piece in run.pieces { piece.origin.is_among(path.segments.size, result.collapsed) }
    }
  }

  // Each arc with no radius left is reported, once and in order. So may be one that's left with no
  // more than the tolerance, and nothing else is.
  claim if succeeds {
    every index in 0..path.segments.size {
      if radius_left(path, index, side, distance) is some(left) and left <= 0.0 {
        result.collapsed.has(index)
      }
    }
  }

  claim if succeeds {
    every index in result.collapsed {
      radius_left(path, index, side, distance) is some(left) and left <= result.tolerance
    }
  }

  claim if succeeds {
    every at in 1..result.collapsed.size { result.collapsed[at - 1] < result.collapsed[at] }
  }

  // Whatever is reported can be looked up, and is never a line.
  claim if succeeds {
    every index in result.collapsed {
      path.segments.get(index) is some(:arc_to(_, _) | :arc_around(_, _))
    }
  }

  // No arc is as short as half the tolerance.
  claim if succeeds {
    every run in result.runs { run.has_no_tiny_arc(result.tolerance) }
  }

  // Nor is any run.
  claim if succeeds {
    every run in result.runs { not (run.length() <= result.tolerance / 2.0) }
  }

  asked = Request(path, side, distance, tolerance)
  raw = shift(asked)
  prove every index in raw.collapsed { asked.has(index) and asked.collapses(asked.source[index]) }
  prove every index in raw.collapsed {
    radius_left(path, index, side, distance) is some(left) and left <= asked.slack()
  }

  Offset {
    runs: chains_of(raw, corners, asked).filter_map(chain => run_of(chain, asked)),
    collapsed: raw.collapsed,
    tolerance: asked.tolerance(),
  }
}

fn chains_of(raw: RawOffset, corners: Corners, request: Request) -> List<Chain> {
  proved require every piece in raw.pieces { piece.origin.is_below(request.source.size) }
  claim every chain in result {
    every fragment in chain.fragments {
      any piece in raw.pieces { piece.origin == fragment.origin }
    }
  }

  chains = link(trim(raw, request), request)
  if corners is :round { chains } else { mitered(chains, Set(), raw.marks, request) }
}

// Returns the curves that lie `distance` outside or inside a region, which is whatever is within an
// odd number of the outlines. A line closes any outline that doesn't end at its start. Outlines
// that cross or touch are refused. The tolerance and the corners are as for `offset`.
pub fn offset_region(
  outlines: [Path],
  resize: Resize,
  distance: F64,
  tolerance: F64? = none,
  corners: Corners = :round,
) -> RegionOffset fails RegionProblem {
  spec is_in_range = 0.0 <= distance <= 1e100 and every path in outlines { is_sound(path) }

  claim if succeeds { is_in_range }
  claim if fails :bad_outline(outline, _) {
    outlines.get(outline) is some(path) and not is_sound(path)
  }

  claim if is_in_range and tolerance is none { never fails :bad_number(_) }
  claim if succeeds and tolerance is some(given) {
    result.tolerance == given and 0.0 < given <= 1e100
  }

  // Each piece names something that the caller drew, and never an arc that was dropped.
  claim if succeeds {
    every run in result.runs {
      every piece in run.pieces {
        SegmentId { outline: piece.outline, segment: index_in(piece.origin) }.is_in(outlines)
          and not (piece.origin is :segment(segment)
            and result.collapsed.has(SegmentId { outline: piece.outline, segment }))
      }
    }
  }

  asked = Region(outlines, resize, distance, tolerance)
  chains = border_of(asked, corners) catch end { fail :no_closed_run(end.at) }

  RegionOffset {
    runs: chains.filter_map(chain => closed_run_of(chain, asked)),
    collapsed: asked.collapsed.keys(),
    tolerance: asked.request.tolerance(),
  }
}
