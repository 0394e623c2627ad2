# parallels
This package draws curves that run a fixed distance beside a path or around a part, such as lane markings, seam allowances and tool paths. Simply shifting a path sideways leaves false loops in tight bends and narrow passages, and this trims them away. You give it lines and circular arcs, and you get true lines and arcs back.

It has two functions. `offset` [offsets an open path](#offset-a-path) to one side, and `offset_region` [grows or shrinks a part](#grow-or-shrink-a-part), with its holes and islands. It's proved that neither can panic or run forever, but [where their curves lie is only tested](#whats-proved-and-whats-only-tested).

To use it in a Stet program, run `stet add DIR shapes/parallels` there, where DIR is this folder. Each example below is a whole src/main.stet, followed by what it prints. To see some larger drawings, run `stet run demo/main.stet > demo.svg` in this folder.

## Offset a path
Call `offset(path, side, distance)`. It shifts each segment, bridges the outer corners with arcs, and cuts away whatever comes too near the path. What's left comes back as *runs*, which are unbroken chains of pieces.

```stet
import math { pi }
import shapes/parallels { Path, offset, point }

fn main() {
  path = Path {
    start: point(0, 0),
    segments: [:line_to(point(9, 0)), :arc_to(point(10, 1), pi / 2.0), :line_to(point(10, 10))],
  }

  // The bend's radius is 1, which leaves no room for an offset of 3 on its inside.
  result = offset(path, :left, 3)
  for index in result.collapsed { Console.print("arc {index} was dropped") }
  for run in result.runs {
    for piece in run.pieces {
      Console.print("{piece.origin} ends at {piece.end.x.to_fixed(1)}, {piece.end.y.to_fixed(1)}")
    }
  }
}
```
```
arc 1 was dropped
segment(0) ends at 7.0, 3.0
segment(2) ends at 7.0, 10.0
```

A path is a start and a list of segments, each of which begins where the one before it ends.

| Segment | What it draws |
|-|-|
| `:line_to(end)` | It draws a straight line. |
| `:arc_to(end, sweep)` | It draws an arc of less than a full turn, so one that ends at its start is just a repeated point. For a DXF bulge, the sweep is `4 * atan(bulge)`. |
| `:arc_around(center, sweep)` | It draws an arc of up to a full turn. |

The side is `:left` or `:right`, as seen by someone who walks along the path. A sweep is in radians, counterclockwise. The y axis points up, so if yours points down, sides and sweeps are mirrored.

An optional fourth argument, the `tolerance`, says how far the curves may be off. The default is a millionth of the distance. **If your coordinates were rounded, as they are in most files, [pass a larger one](#rounded-coordinates).**

The result has three fields.
- `runs` holds any number of runs, including none, which go in the path's direction. Each has `pieces`, `is_closed` and `length()`. A pocket behind a narrow passage gets a closed run of its own.
- `collapsed` holds, in order, the index of each arc that was dropped because its radius would shrink to zero or past it.
- `tolerance` is the one that was used. No kept point is nearer the path than the distance less this.

A piece has a `start`, an `end`, `length()` and `point_at(fraction)`, and two more fields.
- Its `shape` is `:line` or `:arc(Arc { center, radius, sweep })`. The center of a nearly straight arc is too far away to be precise, so follow one by its ends and sweep, or by `point_at`. Only the sweep tells a full circle from an arc of no length.
- Its `origin` is `:segment(i)`, or `:corner(i)` for the corner at the start of segment i.

The call fails with a `Problem` if a number isn't finite or is beyond 1e100, the distance is negative, a sweep is too large, or the tolerance is finer than it can keep.

## Grow or shrink a part
Call `offset_region(outlines, resize, distance)`, where `resize` is `:grow` for the curves outside the part or `:shrink` for those inside it. It takes a `tolerance` too.

The part is whatever lies inside an odd number of the outlines, so their direction and order don't matter. Write each outline as you would a path. If it doesn't end at its start, a line closes it, and counts as one more segment. Its start is corner 0.

```stet
import math { tau }
import shapes/parallels { Path, offset_region, point }

fn main() {
  plate = Path {
    start: point(0, 0),
    segments: [:line_to(point(100, 0)), :line_to(point(100, 60)), :line_to(point(0, 60))],
  }

  hole = Path { start: point(60, 30), segments: [:arc_around(point(50, 30), tau)] }

  // A cutter of radius 3 goes counterclockwise around the plate, and clockwise inside the hole.
  for run in offset_region([plate, hole], :grow, 3).runs {
    Console.print("outline {run.pieces[0].outline}: {run.length().to_fixed(3)} long")
  }
}
```
```
outline 0: 338.850 long
outline 1: 43.982 long
```

The result has the same three fields.
- `runs` holds closed runs, each with `pieces` and `length()`, and with the grown or shrunk part on its left. They come in any order, and start anywhere. Parts may merge, split or vanish, and holes may close or appear.
- `collapsed` holds one `SegmentId { outline, segment }` for each arc that was dropped, in order of outline and then segment.
- `tolerance` is the one that was used for the whole call. It's chosen and checked as for a path.

A piece is like a path's, and also names its `outline`. Its origin goes by your own numbering, even where it runs against the way that you drew.

### Outlines that are refused
The call fails with a `RegionProblem`, which you can print or match.

| `RegionProblem` | What's wrong |
|-|-|
| `:contact(one, other)` | These two segments cross or touch. Neighbors may meet at their corner, and so may the two ways of a [thin tip](#rounded-coordinates), if they part. A miss by less than an eighth of the tolerance may be refused too. |
| `:only_a_point(outline)` | That outline is no larger than an eighth of the tolerance. |
| `:bad_outline(outline, problem)` | One of that outline's numbers is out of range. |
| `:bad_number(problem)` | The distance or the tolerance is at fault. |
| `:no_closed_run(near)` | Rounding left a gap that can't be closed safely, which is very rare. Change the distance or the tolerance a little. |

Two kinds of outline look sound, but are refused as a `:contact`.
- **A keyhole outline is refused.** That's one whose hole is joined to the outside by a slit of no width, as some file formats draw holes. Give the outside and the hole as two outlines.
- **A run that's only a line out and back is refused if you feed it back in as an outline.** You get such a run from a part that's exactly twice the distance wide, as when a rectangle of 30 by 10 is shrunk by 5. You can offset it as a path instead.

## Pointed corners
Outer corners are round by default. Pass `corners: :pointed` to either function to bring them to a point.

```stet
import shapes/parallels { Path, offset, offset_region, point }

fn main() {
  elbow = Path { start: point(0, 5), segments: [:line_to(point(10, 5)), :line_to(point(10, 15))] }
  for piece in offset(elbow, :right, 2, corners: :pointed).runs[0].pieces {
    Console.print("{piece.origin} ends at {piece.end.x.to_fixed(1)}, {piece.end.y.to_fixed(1)}")
  }

  // As an outline, it's a triangle.
  allowance = offset_region([elbow], :grow, 2, corners: :pointed)
  Console.print("its allowance has {allowance.runs[0].pieces.size} lines")
}
```
```
segment(0) ends at 10.0, 3.0
corner(1) ends at 12.0, 3.0
corner(1) ends at 12.0, 5.0
segment(1) ends at 12.0, 15.0
its allowance has 9 lines
```

An outer corner's arc gives way to two straight lines, which leave its start and reach its end in the directions that it did. Both are named after the corner. You get the same runs as with round corners, and the same other pieces.

**You can still get arcs at corners.** A corner keeps its arc, with no failure, in these cases.
- Its point would be more than four times the distance away, as at a tip that's sharper than about 29°.
- The arc was trimmed, as at a step that's lower than the distance.
- Its lines would come nearer than the distance to any of the path or the outlines.
- Its lines would cross another corner's, and then both stay round. Points may touch.

A corner may also stay round if it's so slight that its arc is within the tolerance of its point.

## What's proved, and what's only tested
The proofs cover the form of an answer. **They don't say where a run lies, that there are any runs, or that sound outlines are accepted.** They hold for every input and both kinds of corner, given that the standard library works as it says.

These are proved of both functions.
- No call panics, short of running out of memory, and every call ends. So your program can call them under `must not panic` and `must terminate`. `stet add` warns that 9 loops may not terminate, but only because it doesn't run their proofs.
- A coordinate, sweep, distance or tolerance that's out of range is always refused.
- If you give a tolerance, the result states that one.
- A run is never empty, each piece's `start` is exactly the `end` of the one before it, and a closed run ends exactly at its start.
- Each piece names one of your segments or corners, and never an arc that was reported as dropped. An outline's closing line counts here even if it needs none.

These are proved only of `offset`.
- If its numbers are in range, a call is refused only for a tolerance that you gave and that's too fine, and a coarser one is named.
- An arc is reported as dropped, once and in order, if its center is on the offset's side and its radius is at most the distance. One whose radius is larger by up to the tolerance may be reported too, and nothing else is. Working out an arc's radius and side is only tested.
- No run, and no arc in a run, is as short as half the tolerance.

Of `offset_region`, it's also proved that an outline that's blamed for a bad number has one. With the default tolerance, no number is blamed if all are in range.

Everything else is only tested, including all of the geometry.
- The runs lie at the distance and on the side that were asked for, to within the tolerance. What's far enough away is kept, and no two pieces cross.
- Each piece names the right origin, and has its shape and direction. An arc's center, radius and sweep fit its ends, so a machine that follows it doesn't cut a turn too many.
- Runs aren't broken where they could be joined, and a small one isn't lost in map coordinates. The units don't matter.
- Rounding the coordinates of a thin tip doesn't move its offset to the other side.
- A part's runs go once around each point of the new part and around no other, however its outlines are ordered or directed, and the right arcs are reported. Outlines that cross or touch are refused, and the segments that are named do so.
- A corner takes a point if it can, in the right place, and nothing else changes. The step that makes the points is proved to change only corners, but the tidying that comes after it isn't.
- The default tolerance, the finest one that's accepted, and the `Problem` that each bad number gets are as described here.

The tests are examples that were worked out by hand, and over 20,000 generated drawings that separate, plain models judge at sample points. Those have up to 300 segments. The largest drawings, of up to 100,000 segments, are mostly checked just by their runs' number and length.

## Rounded coordinates
**Pass a tolerance of at least 12 in the last decimal place,** such as 0.012 for 3 decimals or 0.000012 for 6. The default is often too fine. An arc of most of a turn magnifies the rounding of its ends, and needs more.

That's because rounding can make the way into a sharp tip cross the way out, as in a slit or a fine taper. For as long as the two stay within **an eighth of the tolerance** of each other, the tip is *thin*, and touching or crossing counts for nothing. If the way out then leaves to the left of the way in, left is the inner side, and likewise for right. The inner side gets nothing from the thin stretch, and the other side goes around the tip without a break.

A loop that's any wider is taken as it's drawn, which puts the run around the tip on the other side. So is a tip whose path starts or ends before its two ways part. Keep the distance above a sixteenth of the tolerance, since below that the offset can fit inside the tip.

**A slot that's exactly as wide as its cutter is usually lost,** in whole or in part, once its coordinates are rounded. If it's too narrow at all it stays uncut, whatever the tolerance, since its two sides' offsets would cross. So pass a distance that's smaller by the rounding. A distance of 2.999 cuts a slot of 6 whole, at 3, 4 or 6 decimals.

Floats can't keep a tolerance that's finer than about 5e-13 of the largest coordinate, length or distance, so the default is never finer than that. NOTES.md has the other cases that rounding decides.

## Speed
These times were measured by hand, and will differ on your machine. bench/main.stet times the usual cases.

A path of 100,000 segments typically takes from a third of a second to a second, and the time grows about in step with the size. One that's mostly thin tips takes two to six times as long. Pointed corners take up to about 1.7 times as long as round ones.

An outline typically takes up to twice as long as an open path with as many segments, or about six times if it has a thin tip that folds back on itself. A sheet with 10,000 round holes takes a tenth of a second, or half a second if their offsets all overlap.

For the drawings below, the time can grow with the square of the size. What's slow as a path is slow as an outline too.

| Drawing | Segments | Time |
|-|-|-|
| Circles around one center, with radii of 1 to 2,000, grown by 0.1 | 2,000 | 36 s |
| A circle of `:arc_to` arcs, shrunk by exactly its radius | 4,000 | 23 s |
| Large arcs nested in one another, as in a spiral of half circles | 4,000 | 23 s |
| The same stretch, gone over again and again | 4,000 | 2 to 16 s |
| A finely drawn half circle, offset to its center | 16,000 | 4.5 s |
| One long segment whose offset is cut by a tooth at every other point | 100,000 | 5 s |
| A track that stands still and jitters, whatever the tolerance | 15,000 | 3 s |
| An outline that stands still in that way | 15,000 | 24 to 40 s |

The last of those can take far longer if it's refused for a contact.

## Changing the package
Start at parallels.stet, whose two functions call the steps in stages/. NOTES.md has the rules that a change has to keep. Check one with these three commands. The last proves a separate program that calls the package, which the package's own proofs don't cover.

```sh
stet prove --thorough
stet test --thorough --scripts
slow/caller.sh
```
