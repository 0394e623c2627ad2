// Short ways to write paths, and to read offsets.

import math { tau }
import parallels {
  ClosedRun, Corners, Offset, Origin, Path, Piece, Point, RegionOffset, RegionPiece, Resize,
  Segment, offset_region, point,
}
import ./strokes { stroke_of }
import ./tracks { through }

pub fn polyline(corners: [(F64, F64)]) -> Path { through(corners.map(((x, y)) => point(x, y))) }

pub fn lines(corners: [(F64, F64)]) -> List<Segment> {
  corners.map(((x, y)) => Segment.line_to(point(x, y)))
}

pub fn rectangle(left: F64, bottom: F64, right: F64, top: F64) -> Path {
  polyline([(left, bottom), (right, bottom), (right, top), (left, top)])
}

pub fn plate() -> Path { rectangle(0, 0, 100, 60) }

pub fn circle(x: F64, y: F64, radius: F64, sweep: F64 = tau) -> Path {
  Path { start: point(x + radius, y), segments: [:arc_around(point(x, y), sweep)] }
}

// Writes each run as a line, with each piece's origin, shape and end.
pub fn describe(offset: Offset) -> List<Text> {
  offset.runs.map(run => {
    closing = if run.is_closed { ", closed" } else { "" }
    "{rounded(run.pieces[0].start)}: {run.pieces.map(describe_piece).join(", ")}{closing}"
  })
}

// Each origin comes after its outline's number.
pub fn describe_region(offset: RegionOffset) -> List<Text> {
  offset.runs.map(run => {
    pieces = run.pieces.map(piece => "{piece.outline}{describe_piece(without_outline(piece))}")
    "{rounded(run.pieces[0].start)}: {pieces.join(", ")}"
  })
}

pub fn without_outline(piece: RegionPiece) -> Piece {
  Piece { origin: piece.origin, start: piece.start, end: piece.end, shape: piece.shape }
}

// A clockwise run's is negative.
pub fn signed_length(run: ClosedRun) -> F64 {
  area = run.pieces.sum(piece => {
    [0.0, 0.25, 0.5, 0.75].sum(part => piece.point_at(part).cross(piece.point_at(part + 0.25)))
  })

  if area < -1e-6 { -run.length() } else { run.length() }
}

// Returns those of the runs around a region, with the longest first.
pub fn signed_lengths(
  outlines: [Path],
  resize: Resize,
  distance: F64,
  tolerance: F64? = none,
  corners: Corners = :round,
) -> List<F64> {
  runs = offset_region(outlines, resize, distance, tolerance, corners).runs
  runs.map(run => signed_length(run).round_to(3)).sorted_by(length => -length.abs())
}

pub fn pieces_of(result: RegionOffset) -> List<Piece> {
  result.runs.flat_map(run => run.pieces).map(without_outline)
}

// Returns the origin of the first piece that passes a place.
pub fn origin_at(pieces: [Piece], at: Point) -> Origin? {
  pieces.first_where(piece => stroke_of(piece).gap_to(at) <= 0.01)?.origin
}

fn describe_piece(piece: Piece) -> Text {
  shape = match piece.shape {
    :line => "line"
    :arc(arc) => "arc {arc.sweep.to_degrees().round()} around {rounded(arc.center)}"
  }

  "{label(piece.origin)} {shape} to {rounded(piece.end)}"
}

fn label(origin: Origin) -> Text {
  match origin {
    :segment(index) => "s{index}"
    :corner(index) => "c{index}"
  }
}

// Adding zero turns -0 into 0.
fn rounded(at: Point) -> Text { "({at.x.round_to(3) + 0.0} {at.y.round_to(3) + 0.0})" }
