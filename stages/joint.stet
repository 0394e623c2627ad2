// Finds where one fragment should hand over to another.
//
// Trimming goes a little past each crossing. Where two pieces cross at a shallow angle, a little to
// the side is a long way along, so fragments that belong together overlap instead of touching ends.

import math { pi }
import ../geometry/curve { Curve }
import ../geometry/plane { Point, distance }
import ./fragment { Fragment }

pub data Fit {
  reach: F64,       // Points this close together count as one.
  graze: F64,       // This much can be cut from any fragment.
  widest_gap: F64,  // Ends this close together can be joined as they are.
}

// The position at which one curve should end, and that at which the next should start.
pub data Joint { end: F64, start: F64 }

// A scrap may overlap its neighbors entirely, or be there only by rounding.
pub fn Fit.is_scrap(self, fragment: Fragment) -> Bool {
  fragment.is_whisker or fragment.is_spare or fragment.curve.length <= @graze
}

// Returns true if a curve ends on another, going the same way.
pub fn Fit.merges_into(self, curve: Curve, other: Curve) -> Bool {
  position = other.nearest_position(curve.end)
  distance(other.point_at(position), curve.end) <= @reach
    and other.heading_at(position).dot(curve.heading_at(curve.length)) > 0.0
}

// Returns how much longer a chain that ends with `before` would get by going on to `after`.
pub fn Fit.gain(self, before: Fragment, after: Fragment) -> F64? {
  joint = try @joint(before, after)
  (after.curve.length - joint.start) - (before.curve.length - joint.end)
}

// Returns true if a fragment can follow `before`, and then go on to `after`.
pub fn Fit.spans_gap(self, before: Fragment, fragment: Fragment, after: Fragment) -> Bool {
  @joint(before, fragment) is some(first)
    and @joint(fragment, after) is some(second)
    and first.start < second.end
}

// Returns true for a full circle, which can follow itself.
pub fn Fit.closes(self, curve: Curve) -> Bool {
  curve.sweep().abs() > pi and distance(curve.end, curve.start) <= @widest_gap
}

pub fn Fit.joint(self, before: Fragment, after: Fragment) -> Joint? {
  (first, second) = (before.curve, after.curve)
  if first.end != before.uncut.end and second.start != after.uncut.start {
    for position in first.crossings(second) {
      if first.length - position <= @graze
          and @joint_at(first.point_at(position), before, after) is some(joint) {
        return joint
      }
    }
  }

  if distance(first.end, second.start) <= @widest_gap {
    return Joint { end: first.length, start: 0.0 }
  }

  @joint_at(second.start, before, after) else @joint_at(first.end, before, after)
}

// Returns none unless both fragments pass through the point, and can spare what lies beyond it.
fn Fit.joint_at(self, at: Point, before: Fragment, after: Fragment) -> Joint? {
  (first, second) = (before.curve, after.curve)
  joint = Joint { end: first.nearest_position(at), start: second.nearest_position(at) }
  tail = first.between_positions(joint.end, first.length)
  head = second.between_positions(0, joint.start)
  if not (distance(tail.start, at) <= @reach and distance(head.end, at) <= @reach) { return none }

  // If most of both would go, then this is where `after` leads on to `before`.
  if tail.length > first.length / 2.0 and head.length > second.length / 2.0 { return none }

  // Only one of them may be long, since two could just be covering for each other.
  can_spare = if head.length <= @graze {
    tail.length <= @graze or @is_redundant(tail, after)
  } else {
    tail.length <= @graze and @is_redundant(head, before)
  }

  if can_spare { joint } else { none }
}

// A stretch can go if its partner covers it. It can also go if it runs against what was trimmed
// from its partner, at the tip of a narrowing passage, since then it's no better than that was.
fn Fit.is_redundant(self, stretch: Curve, partner: Fragment) -> Bool {
  @lies_along(stretch, partner.curve, 1.0) or @lies_along(stretch, partner.uncut, -1.0)
}

// `sense` is 1 for the same direction, and -1 for the opposite one.
fn Fit.lies_along(self, stretch: Curve, other: Curve, sense: F64) -> Bool {
  start = other.nearest_position(stretch.start)
  travel = other.nearest_position(stretch.end) - start

  // The heading and the length rule out an arc that takes the other way around the same circle.
  sense * stretch.heading.dot(other.heading_at(start)) > 0.0
    and (sense * travel).is_near(stretch.length, @graze)
    and [stretch.start, stretch.middle(), stretch.end].all(at => other.distance_to(at) <= @reach)
}
