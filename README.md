# parallels
Parallel curves without loops, for lane markings, seam allowances and tool paths. Give it an open path of lines and circular arcs, a side and a distance. It shifts each segment, bridges the outer corners with arcs, cuts away whatever comes too near the path, and returns what's left as runs of true lines and arcs. It also [grows and shrinks whole parts](#whole-parts), with their holes and islands, and can bring [corners to a point](#pointed-corners).

Add it to a Stet program with `stet add DIR shapes/parallels`, where DIR is this folder.

```stet
import math { pi }
import shapes/parallels { Path, offset, point }

fn main() {
  path = Path {
    start: point(0, 0),
    segments: [:line_to(point(9, 0)), :arc_to(point(10, 1), pi / 2.0), :line_to(point(10, 10))],
  }

  // The bend's radius is 1, which leaves no room for an offset of 3 on its inside.
  result = offset(path, :left, 3)
  for index in result.collapsed { Console.print("arc {index} was dropped") }
  for run in result.runs {
    for piece in run.pieces {
      Console.print("{piece.origin} ends at {piece.end.x.to_fixed(1)}, {piece.end.y.to_fixed(1)}")
    }
  }
}
```
```
arc 1 was dropped
segment(0) ends at 7.0, 3.0
segment(2) ends at 7.0, 10.0
```

`stet run demo/main.stet > demo.svg` draws some larger examples.

## What goes in
`offset(path, side, distance, tolerance, corners)`. The y axis points up, `:left` and `:right` are as seen by someone who walks along the path, and a sweep is in radians, counterclockwise. If your y axis points down, sides and sweeps are mirrored.

| Segment | What it is |
|-|-|
| `:line_to(end)` | A straight line. |
| `:arc_to(end, sweep)` | An arc of less than a full turn, so one that ends at its start is just a repeated point. For a DXF bulge, the sweep is `4 * atan(bulge)`. |
| `:arc_around(center, sweep)` | An arc of up to a full turn. |

The tolerance is optional. The default is a millionth of the distance, or the finest that floats can keep if that's coarser, which is about 5e-13 of the largest coordinate, length or distance.

It fails with a `Problem` for a number that isn't finite or is beyond 1e100, a negative distance, a sweep that's too large, or a tolerance that's finer than it can keep.

### Rounded coordinates
**Pass a tolerance of at least 12 in the last decimal place,** such as 0.012 for 3 decimals or 0.000012 for 6. The default is often too fine. An arc of most of a turn magnifies the rounding of its ends, and needs more.

That's because rounding can make the way into a sharp tip cross the way out, as in a slit or a fine taper. For as long as the two stay within **an eighth of the tolerance** of each other, the tip is *thin*, and crossing counts for nothing. The side that the way out then leaves to is the inner one, and gets nothing from the thin stretch, while the other side goes around the tip. A loop that's any wider is taken as it's drawn, which puts the run around the tip on the other side. So is a tip whose path starts or ends before its two ways part. Keep the distance above a sixteenth of the tolerance, since below that the offset can fit inside the tip.

**A slot that's exactly as wide as its cutter is usually lost,** in whole or in part, once its coordinates are rounded. If it's too narrow at all it stays uncut, whatever the tolerance, since its two sides' offsets would cross. So pass a distance that's smaller by the rounding: 2.999 cuts a slot of 6 whole, at 3, 4 or 6 decimals.

## What comes out
| Field | What it holds |
|-|-|
| `runs` | Any number of runs, including none, which go in the path's direction. Each has `pieces`, `is_closed` and `length()`. A pocket behind a narrow passage gets a closed run of its own. |
| `collapsed` | The index of each arc that was dropped because its radius would shrink to zero or past it, in order. |
| `tolerance` | The tolerance that was used. No kept point is nearer the path than the distance less this. |

A piece has a `start`, an `end`, `length()`, `point_at(fraction)`, and:
- a `shape`, which is `:line` or `:arc(Arc { center, radius, sweep })`. The center of a nearly straight arc is too far away to be precise, so follow one by its ends and sweep, or by `point_at`. Only the sweep tells a full circle from an arc of no length.
- an `origin`, which is `:segment(i)`, or `:corner(i)` for the corner at the start of segment i.

A path of 100,000 segments typically takes from a third of a second to a second, and the time grows about in step with the size (bench/main.stet). One that's mostly thin tips takes two to six times as long. It can be quadratic for these:

| Path | Segments | Time |
|-|-|-|
| Large arcs nested in one another, as in a spiral of half circles | 4,000 | 23 s |
| The same stretch, gone over again and again | 4,000 | 2 to 16 s |
| A finely drawn half circle, offset to its center | 16,000 | 4.5 s |
| One long segment whose offset is cut by a tooth at every other point | 100,000 | 5 s |
| A track that stands still and jitters, whatever the tolerance | 15,000 | 3 s |

## Whole parts
`offset_region(outlines, resize, distance, tolerance, corners)` takes closed outlines, and `:grow` or `:shrink`. The region is whatever lies inside an odd number of them, so their direction and order don't matter. Each is written as a path is. If it doesn't end at its start, a line closes it, as one more segment. Its start is corner 0.

```stet
import math { tau }
import shapes/parallels { Path, offset_region, point }

fn main() {
  plate = Path {
    start: point(0, 0),
    segments: [:line_to(point(100, 0)), :line_to(point(100, 60)), :line_to(point(0, 60))],
  }

  hole = Path { start: point(60, 30), segments: [:arc_around(point(50, 30), tau)] }

  // A cutter of radius 3 goes counterclockwise around the plate, and clockwise inside the hole.
  for run in offset_region([plate, hole], :grow, 3).runs {
    Console.print("outline {run.pieces[0].outline}: {run.length().to_fixed(3)} long")
  }
}
```
```
outline 0: 338.850 long
outline 1: 43.982 long
```

| Field | What it holds |
|-|-|
| `runs` | Closed runs, each with `pieces` and `length()`, and with the grown or shrunk region on its left. They come in any order, and start anywhere. Parts may merge, split or vanish, and holes may close or appear. |
| `collapsed` | A `SegmentId { outline, segment }` for each arc that was dropped, once and in that order. |
| `tolerance` | The one that was used for the whole call. It's chosen and checked as for a path, and the advice on rounded coordinates holds too. |

A piece is like a path's, and has an `outline` too. Its origin goes by your own numbering, even where it runs against the way that you drew.

| `RegionProblem` | What's wrong |
|-|-|
| `:contact(one, other)` | These two segments cross or touch. Neighbors may meet at their corner, and so may the two ways of a thin tip, if they part. A miss by less than an eighth of the tolerance may be refused too. |
| `:only_a_point(outline)` | That outline is no larger than an eighth of the tolerance. |
| `:bad_outline(outline, problem)` | One of its numbers is out of range. |
| `:bad_number(problem)` | The distance or the tolerance is at fault. |
| `:no_closed_run(near)` | Very rarely, rounding leaves a gap that can't be closed safely. Change the distance or the tolerance a little. |

An outline typically takes up to twice as long as an open path with as many segments, and a sheet with 10,000 round holes a tenth of a second, or half a second if their offsets all overlap. A thin tip that folds back on itself can make the whole call take about six times as long as the path. What's quadratic for a path is for outlines too, such as thousands of circles around one center. An outline that stands still for 15,000 points takes about 40 s, and can take far longer if it's refused for a contact.

## Pointed corners
Both calls take `corners: :pointed`. The default is `:round`.

```stet
import shapes/parallels { Path, offset, offset_region, point }

fn main() {
  elbow = Path { start: point(0, 5), segments: [:line_to(point(10, 5)), :line_to(point(10, 15))] }
  for piece in offset(elbow, :right, 2, corners: :pointed).runs[0].pieces {
    Console.print("{piece.origin} ends at {piece.end.x.to_fixed(1)}, {piece.end.y.to_fixed(1)}")
  }

  // As an outline, it's a triangle.
  allowance = offset_region([elbow], :grow, 2, corners: :pointed)
  Console.print("its allowance has {allowance.runs[0].pieces.size} lines")
}
```
```
segment(0) ends at 10.0, 3.0
corner(1) ends at 12.0, 3.0
corner(1) ends at 12.0, 5.0
segment(1) ends at 12.0, 15.0
its allowance has 9 lines
```

An outer corner's arc gives way to two straight lines, which leave its start and reach its end in the directions that it did. Both are named after the corner. Nothing else changes: you get the same runs, and the same other pieces.

**You can still get arcs at corners.** One keeps its arc, with no failure, if:
- its point would be more than four times the distance away, as at a tip that's sharper than about 29°.
- the arc was trimmed, as at a step that's lower than the distance.
- its lines would come nearer than the distance to any of the path or the outlines.
- its lines would cross another corner's. Then both stay round. Points may touch.

So may a corner that's so slight that its arc is within the tolerance of its point.

Pointed corners take up to about 1.7 times as long as round ones, when every corner takes a point (bench/main.stet).

## What's proved, and what's tested
### Paths
Proved, for every input and with either kind of corner, given that the standard library works as it says:
- No call panics, short of running out of memory, and every call ends. How long it takes isn't proved.
- A coordinate, sweep, distance or tolerance that's out of range is always refused. With the default tolerance, nothing else is. A tolerance in range is only ever refused as too fine, with a coarser one named. Where that limit lies is only tested, and so is which `Problem` a number that's out of range gets.
- If you give a tolerance, the result states that one. The size of the default is only tested.
- A run is never empty, each piece starts exactly where the one before it ends, and a closed run ends exactly at its start.
- Each piece names one of the path's segments, or a corner between two of them, and never an arc that was reported as dropped. That it's the right one is only tested.
- An arc is reported as dropped, once and in order, if its center is on the offset's side and its radius is at most the distance. One whose radius is larger by up to the tolerance may be reported too, and nothing else is. Working out an arc's radius and side is only tested.
- No run, and no arc in a run, is as short as half the tolerance.

None of that says where a run lies, or that there are any. It only joins the pieces by their `start` and `end`: that an arc's center, radius and sweep fit those ends is only tested, for regions too.

`stet add` says that 9 loops may not terminate, because it doesn't run their proofs. `stet prove deps` does, and you can call `offset` and `offset_region` under `must not panic` and `must terminate`.

The geometry is only tested, and with round corners:
- No kept point is too near the path, or too far from it, beyond the tolerance that was asked for.
- What's far enough away is kept, and no two pieces cross.
- Rounding the coordinates of a sharp tip doesn't move its bridge to the other side, and a thin tip has the offset of one whose ways don't quite touch.
- Each piece lies beside its origin, at the distance and on the side that were asked for, and has its shape and direction.
- A machine that follows an arc by its ends and center doesn't cut a turn too many.
- Runs aren't broken where they could be joined.
- A small run isn't lost in map coordinates, however finely it's drawn.
- The units don't matter, and units that differ by a power of two give exactly the same offset.

Those tests are hand-worked examples, and some 14,000 generated paths that a separate plain model judges at sample points. They include full circles, exact ties, map coordinates, nearly repeated points, sharp and thin tips, rough lines, tiny runs, tolerances from the finest to far above the distance, and paths of up to 300 segments. Another 1,000 thin tips are compared with careful drawings of them, by their runs' number and length, and 1,000 spikes and 60 fine bends with their known lengths. Four tracks that stand still are timed, and checked for their distance. Two paths of 100,000 segments are checked just by their length and their number of runs or pieces. NOTES.md has the cases that rounding decides.

### Regions
Proved, in the same way:
- No call panics, and every call ends.
- A coordinate, sweep, distance or tolerance that's out of range is always refused. An outline that's blamed for a bad number has one. With the default tolerance, no number is blamed if all are in range.
- If you give a tolerance, the result states that one.
- A run is never empty, each piece starts exactly where the one before it ends, and the last ends exactly where the first starts.
- Each piece names one of your outlines, and one of its segments or corners, counting a closing line even if it needs none. It never names an arc that was reported as dropped.

None of that says where a run lies, that there are any, or that a sound drawing is accepted. These are only tested, and with round corners:
- Outlines that cross or touch are refused, and the segments that are named do so.
- The runs lie at the distance, on the side that was asked for. They go once around each point of the new region and around no other, nothing that's far enough is lost, and no two pieces cross.
- Each piece lies beside its origin and has its shape, and the right arcs are reported, in order.
- The outlines' direction, order and starting corners don't change the number of runs, or their length.

Those tests are hand-worked examples, and some 1,900 generated drawings that a second plain model judges, with exact and near ties, map coordinates, spikes and slits, fine teeth and folded hairlines, and tolerances up to the outlines' own size. Another 1,500 test the refusals, over 1,000 are drawn in two ways and compared, and 3,000 small runs on a map are compared with their known lengths. Outlines of 100,000 segments and sheets of 10,000 holes are checked just by their runs' number and length.

### Pointed corners
What's proved above holds for them too. It's also proved that the step that makes the points changes only corners, and never adds, drops, opens or closes a run. But a later step tidies away tiny pieces and runs, and that proof doesn't cover it. So these are only tested:
- The runs, their other pieces, the dropped arcs, the tolerance and the refusals are exactly those of round corners.
- A point is where its arc's two tangents meet, and no more than four times the distance from its corner.
- No line of a point is too near the source, or crosses another piece.
- A corner takes a point if it can, and keeps its arc if it can't.
- The outlines' direction, order and starting corners don't change the runs' total length, and the units don't matter.

Those tests are hand-worked examples, and some 4,700 generated paths and 1,200 drawings, which a third plain model compares with their round offsets. Another 500 drawings are drawn in two ways. A path of 100,000 segments and 25,000 squares are checked just by their runs' number and length. Their speed beside round corners was only measured by hand.
