# Reviews
The four bugs below and the known fault have since been mended. What's listed for the owner otherwise stands.

## 2027-01-08, at 68689d9
I called the package from an outside program, and judged its answers by a separate model or against a second drawing of the same shape.
- About 170,000 drawings against the model: fillets of exactly the distance, slots, holes, cusps and tangent arcs, turned, rounded to 3, 4 or 6 decimals, and moved to map coordinates.
- About 170,000 pairs: turned, reversed, flattened to lines, with repeated points or nearly straight arcs, and slits and cusps before and after rounding. Some had pointed corners.
- 36,000 sheets of nested holes and islands with known lengths, 300,000 calls with extreme numbers, and 17 kinds of drawing with 20,000 segments, timed with both kinds of corner.

I saw no kept point that was too near, no panic, and no fault in pointed corners. An outside caller under `must not panic` and `must terminate` still proves.

### Bugs
Both lose a part of the offset with no warning, against rule 2 of NOTES.md. Both need a distance that's close to a curve's radius, and are worst far from the origin.

**1. A finely drawn round shape loses its whole offset in map coordinates.**
- Input: one outline of 10,000 points joined by lines, with point k at (500000 + 100 cos a, 4000000 + 100 sin a) for a = 2πk / 10000. Shrink it by 99.9, at the default tolerance.
- Right answer: one closed run, 0.628 long. The center is 100 from the outline, so a disc of radius 0.1 is left. The same outline around (0, 0) gives that, and so does one of 3,600 points on the map.
- What it did: no runs, and no failure. It's the same at a tolerance of 0.001 or 0.1, and for `offset` to the left of those points, with the first repeated at the end.
- A larger one: 40,000 points at radius 1000, shrunk by 999, give no runs on the map. Around (0, 0) they give the right one, 6.283 long.
- NOTES.md lets a run of about 1e-6 × √(distance × largest coordinate) come or go, which here is 0.02 and 0.06. These runs are 30 and 100 times as long, and the points are further apart than that too.

**2. A small circle that's drawn as two arcs loses one of them.**
- Input: the outline that starts at (500003, 4000000), with `:arc_to(point(499997, 4000000), pi)` and `:arc_to(point(500003, 4000000), pi)`. Shrink it by 2.999, at the default tolerance of 0.000003. That's a hole of 6, with the distance that README.md advises for a slot of 6.
- Right answer: two half circles of radius 0.001, from segments 0 and 1, 0.00628 long in all. The same outline around (0, 0) gives that, and one `:arc_around` on the map gives the whole circle.
- What it did: segment 0's half circle, and then a straight line back through the center, also named segment 0. That line's middle is 3 from the outline, which is 330 tolerances too far, against rule 3. Segment 1 has no piece, and isn't reported as dropped.
- At a tolerance of 0.001 there are no runs, though the run is over 12 times as long as the shortest that's kept. `offset` to the left gives only the first half.
- This is much the lesser bug. The run is only about twice the size that NOTES.md lets come or go.

### For the owner to decide
README.md or NOTES.md names each of these. I tried them, and they could hurt a user.
- **Circles around one center take minutes.** Radii of 1 to 4,000, grown by 0.1, took 167 s, and 2,000 of them 39 s. Side by side, 2,000 circles took 0.015 s. README.md calls this quadratic, but its nearest figure is 23 s, for a spiral that took 37 s here.
- **A slot that's exactly as wide as its cutter is lost with no warning.** One of 6, at 3 decimals and a tolerance of 0.012, was lost in whole or part at 62 of 90 angles. README.md's remedy of 2.999 worked at all 90.
- **A small backward step breaks a lane marking.** (0,0) (10,1) (9,1.05) (20,0), left by 2 at 0.012, gives two runs with a gap of 2.5. And (0,0) (10,0) (9,0) (20,0), left by 2, gives a stray run of length 1 on the right.
- **A path that nearly goes straight back has nothing on one side.** (0,0) (10,0) (0,0.001), left by 1 at 0.012, gives no runs. Ending at (0,0) gives one that's 23.14 long, though that's only a twelfth of the tolerance away.
- **Rounding moves a pointed corner by more than the tolerance.** Take a right angle whose legs have a point every 0.1, turned by 0.3 radians, and offset outward by 5 at 0.012. Rounding to 3 decimals moves its point by 0.039.
- **A keyhole outline is refused,** where a slit of no width joins a hole to the outside, as some file formats draw holes. The caller has to split it into two outlines.
- **The known fault is still there:** NOTES.md's thin tip loses the lowest 3 of its 10, on both ways.

## 2027-01-08, at dd13dbd
I looked where the review above didn't, with an outside caller and a new model that judges sample points.
- Over a million offsets in chains of up to four, each fed the runs of the one before, as in pocketing or in growing and shrinking back. Some were rounded between steps, and some had pointed corners.
- About 60,000 biarc curves, pixel outlines, gears and packed circles, and 25,000 more with and without a far-off hairline, which makes the call take every tip as it's drawn.
- Over 700,000 saws, combs, rough outlines and curved hairlines whose detail is near the tolerance, as outlines and as open paths.
- 37 kinds of drawing, timed at 4,000 and 16,000 segments, and at the larger size with pointed corners too.

I saw no kept point that was too near, and no panic. Where I looked into the model's other complaints, NOTES.md allowed them: exact ties, tiny runs, thin tips and merged points.

### Bugs
**1. Growing and shrinking can change places, with no warning.** That's against rule 10 of NOTES.md, and would send a cutter through the part. I only saw it on curved outlines that have many thin tips, or are thin all over. Neither outline below crosses or touches itself, and both are right at the default tolerance.
- Input: a half ring with fine teeth on its outside. Point k, for k from 0 to 4000, is at the angle πk / 4000, and at radius 11 if k is even and 16 if it's odd. Join them by lines, and end with `:line_to(point(-10, 0))` and `:arc_to(point(10, 0), -pi)`. Grow it by 0.25, at a tolerance of 0.1.
- Right answer: one run around the part, 95.25 long, from radius 9.75 to 16.25. Tolerances of 0.012 and 0.05 give that.
- What it did: one run inside the part's solid band, 65.97 long, from radius 10.25 to 10.75. That's the shrunk curve. Shrinking by 0.25 gives the grown curve.
- Grown by 3 it gives no runs, and shrunk by 3 it gives one of 112.5 around the outside. It's wrong too with 5,000 to 8,000 steps in place of 4,000, and right with 3,000 or 9,000.
- A small one, at the tolerance that README.md advises for 3 decimals: start at (10, 0), with `:arc_to(point(-10.003, 0), pi)`, `:arc_to(point(0, 10.001), -pi / 2.0)`, `:arc_to(point(-9.998, 0), pi / 2.0)` and `:arc_to(point(10, 0), -pi)`. Grown by 1 at 0.012 it should give one run of 69.12, and gives none. Shrunk by 1 it should give none, and gives that run. About 1 in 30 of the folded hairlines that I drew along an arc, and that were accepted, did this.

**2. A track that stands still for a while takes minutes, if the tolerance covers its jitter.**
- Input: a path from (-50, 0), through the points (0.02 sin(k²), 0.02 sin(2k² + k)) for k from 0 to n - 1, to (50, 0), joined by lines. Offset it left by 2, at a tolerance of 0.1. That's a GPS track in meters with 2 cm of jitter, and 15,000 points are a stop of 25 minutes at 10 a second.
- Right answer: a few runs, in seconds. README.md says that a path of mostly thin tips takes two to six times as long as others, and names nothing that's worse than quadratic.
- What it did: the time grows with about the cube of n, and a coarser tolerance makes it far slower.

| n | Default tolerance | 0.012 | 0.1 |
|-|-|-|-|
| 5,000 | 0.2 s | 1.2 s | 13 s |
| 10,000 | 0.8 s | 4 s | 80 s |
| 15,000 | 1.8 s | 10 s | 300 s |

### For the owner to decide
README.md or NOTES.md names each of these, or something close to it.
- **A run can't always be fed back in.** The outline (0,0) (30,0) (30,10) (0,10), shrunk by 5, gives a line out and back. Growing that by 5, to see what the cutter reaches, is refused as a contact.
- **A circle of many arcs, shrunk by exactly its radius, is slow to give nothing.** At radius 100, 4,000 arcs took 12 s and 8,000 took 47 s, but under a second by 99.9 or 100.1. README.md's nearest figure is 4.5 s for 16,000 lines.
