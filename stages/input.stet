// The types in which a caller describes a path, and hears what's wrong with one.

import ../geometry/plane { Point }

pub data Path { start: Point, segments: List<Segment> }

// A segment starts where the one before it ends. A sweep is in radians, counterclockwise.
pub type Segment =
  | line_to(Point)
  | arc_to(Point, F64)      // Its end, and a sweep of less than a full turn.
  | arc_around(Point, F64)  // Its center, and a sweep of at most a full turn.

// As seen by someone who walks along the path, with the y axis pointing up.
pub type Side = left | right

pub fn opposite_of(side: Side) -> Side {
  if side is :left { :right } else { :left }
}

pub type Problem =
  | bad_start
  | bad_point(Int)  // This holds the segment's index, and so does the next.
  | bad_sweep(Int)
  | bad_distance
  | bad_tolerance
  | tolerance_too_fine(F64)  // This holds the finest that would do.

pub Problem is Shown {
  fn text(self) -> Text {
    match self {
      :bad_start => "the path's start needs coordinates from -1e100 to 1e100"
      :bad_point(index) => "segment {index} needs coordinates from -1e100 to 1e100"
      :bad_sweep(index) =>
        "segment {index} needs a sweep of under a full turn, or up to one if it's around a center"
      :bad_distance => "the distance has to be from 0 to 1e100"
      :bad_tolerance => "the tolerance has to be above 0 and at most 1e100"
      :tolerance_too_fine(finest) => "at this size, the tolerance has to be at least {finest}"
    }
  }
}
