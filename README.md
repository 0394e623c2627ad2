# parallels
Parallel curves without loops, for lane markings, seam allowances and tool paths. Give it an open path of lines and circular arcs, a side and a distance. It shifts each segment, bridges the outer corners with arcs, cuts away whatever comes too near the path, and returns what's left as runs of true lines and arcs.

Add it to a Stet program with `stet add DIR shapes/parallels`, where DIR is this folder.

```stet
import math { pi }
import shapes/parallels { Path, offset, point }

fn main() {
  path = Path {
    start: point(0, 0),
    segments: [:line_to(point(9, 0)), :arc_to(point(10, 1), pi / 2.0), :line_to(point(10, 10))],
  }

  // The bend's radius is 1, which leaves no room for an offset of 3 on its inside.
  result = offset(path, :left, 3)
  for index in result.collapsed { Console.print("arc {index} was dropped") }
  for run in result.runs {
    for piece in run.pieces {
      Console.print("{piece.origin} ends at {piece.end.x.to_fixed(1)}, {piece.end.y.to_fixed(1)}")
    }
  }
}
```
```
arc 1 was dropped
segment(0) ends at 7.0, 3.0
segment(2) ends at 7.0, 10.0
```

`stet run demo/main.stet > demo.svg` draws some larger examples.

## What goes in
`offset(path, side, distance, tolerance)`. The y axis points up, `:left` and `:right` are as seen by someone who walks along the path, and a sweep is in radians, counterclockwise. If your y axis points down, sides and sweeps are mirrored.

| Segment | What it is |
|-|-|
| `:line_to(end)` | A straight line. |
| `:arc_to(end, sweep)` | An arc of less than a full turn. For a DXF bulge, the sweep is `4 * atan(bulge)`. |
| `:arc_around(center, sweep)` | An arc of up to a full turn. |

The tolerance is optional. The default is a millionth of the distance, or the finest that floats can keep if that's coarser, which is about 5e-13 of the largest coordinate, length or distance.

It fails with a `Problem` for a number that isn't finite or is beyond 1e100, a negative distance, a sweep that's too large, or a tolerance that's finer than it can keep.

## What comes out
| Field | What it holds |
|-|-|
| `runs` | Any number of runs, including none, which go in the path's direction. Each has `pieces`, `is_closed` and `length()`. A pocket behind a narrow passage gets a closed run of its own. |
| `collapsed` | The index of each arc that was dropped because its radius would shrink to zero or past it. |
| `tolerance` | The tolerance that was used. No kept point is nearer the path than the distance less this. |

A piece has a `start`, an `end`, `length()`, `point_at(fraction)`, and:
- a `shape`, which is `:line` or `:arc(Arc { center, radius, sweep })`. The center of a nearly straight arc is too far away to be precise, so follow one by its ends and sweep, or by `point_at`.
- an `origin`, which is `:segment(i)`, or `:corner(i)` for the corner at the start of segment i.

A path of 100,000 segments typically takes from a third of a second to a second, and the time grows about in step with the size (bench/main.stet). It's slower if many segments are at nearly the distance from each piece, and can be quadratic if the path is mostly large arcs nested in one another.

## What's proved, and what's tested
Proved, for every call that returns:
- A run is never empty, each piece starts exactly where the one before it ends, and a closed run ends exactly at its start.
- Each piece names a segment or an inner point of the path that exists, and never an arc that was reported as dropped. That it's the right one is only tested.
- A coordinate, sweep or distance that's out of range is always refused. With the default tolerance, nothing else is.

Only tested, by hand-worked examples and by thousands of generated paths that a separate plain model judges at sample points:
- No kept point is too near the path, beyond the tolerance.
- What's far enough away is kept, and no two pieces cross.
- Each piece lies beside its origin, at the distance and on the side that were asked for.
- The arcs that are reported are those with no radius left.
- Runs aren't broken where they could be joined. NOTES.md has a rare exception.
