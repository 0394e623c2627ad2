# Notes

## Open questions
- **Is an arc whose radius shrinks to exactly zero reported?** The spec says "past zero". Nothing is left of such an arc either, so it's dropped and reported too. So is one whose radius is left within rounding of zero, which is 1.4e-14 of the path's size plus the distance.
- **Is a loop inside a pocket false?** A passage that's too narrow can open into room enough for the offset. That loop isn't too close to the source, so it's kept, as a closed run of its own.
- **Is a hair-thin loop at a sharp tip false?** Rounded coordinates often make one where an arc leaves straight back along a line or an arc. One that's no wider than an eighth of the tolerance is passed over, so the tip is bridged on its outside. Taking it as drawn would move that half circle to the other side's offset. That still happens if the segments at the tip are less than four times as long as the loop, as when they're 0.001 long with 6 decimals.
- **Should a slot that's too narrow by less than the tolerance be kept?** It isn't. A slot that's drawn exactly as wide as the tool, at an angle and with rounded coordinates, is usually lost in whole or in part, whatever the tolerance. So is one side of a stretch that the path goes back along. Keeping them would let runs cross each other by up to the tolerance.
- **Is the offset of a step backward false?** If a path steps back by more than an eighth of the tolerance, as a GPS track may, that step's left is the path's right. Its offset is far enough from the path, so it's kept, as a short run on the other side. A coarser tolerance removes it.
- **Should a path that's smaller than an eighth of the tolerance get an offset?** It counts as a point, and gives no runs. So a circle of radius 0.0001, offset outward by 5 within 0.01, gives nothing, where a circle of radius 5 might be expected.
- **Who states the tolerance?** The caller may. Otherwise the package chooses one, and the result always says which was used.

## Rules that must always hold
1. No kept point is nearer the source than the distance, beyond the tolerance, which is the caller's if they gave one.
2. Only what's too near is thrown away: the rest of each shifted segment and each bridge is kept, apart from the details below that are finer than the tolerance.
3. Every piece names the one segment or corner that it came from, and lies beside it, at the distance and on the side that were asked for.
4. An arc whose radius would shrink past zero gives no piece and is reported, and no other segment is reported.
5. A run has no gaps: each piece starts exactly where the one before it ends.
6. No run crosses itself or another.
7. Numbers that can't give a sound answer are refused, with the reason.
8. Every call ends, and none panics.

## Other rules
- A path that ends at its start is still open: the corner there isn't bridged.
- The path's ends get no caps, but they do push the offset away, so a run can stop beside one.
- A path may cross itself. A run then goes on along whichever piece meets it, which may be from an earlier segment.
- A passage that's exactly twice the distance wide is kept, as a line in and a line out. One that's off by no more than the rounding of floats may go either way, or be kept in part. So may the inner side of a stretch that the path goes back along.
- Where the path goes straight back along itself, the tip is an outer corner on both sides. If it turns back by any less, the inner side is trimmed as at any corner. If it goes straight back and then bends away, the side that it bends to is the inner one.
- That holds too if the two segments first cross in a false loop, which is one that's no wider than an eighth of the tolerance, and shorter than a quarter of each. On the inner side, twice the loop's length gives no offset.
- Where the path retraces a stretch in the same direction, its offset may come once, or once for each pass. That holds at a distance of 0 too.
- A distance of 0 gives the path itself, uncut where it crosses itself. A path with no length gives no runs.
- A segment that stays within an eighth of the tolerance of the last point kept counts as a repeat of it: it gives no piece, and the corner there is named after the next segment.
- A piece no longer than an eighth of the tolerance is usually absorbed by the next. An arc no longer than half of it is returned as a line, and a run no longer than that is dropped, as is a lone point.
- An arc whose sweep is below 2e-16 is a line, and one whose end or center is within about 1e-162 of its start is a repeated point. Neither is reported.
- Where the offset only grazes what's too near, rounding decides where a run ends, typically to within 1e-6 × √(distance × largest coordinate), and a run of that size may come or go.
- Rounding can't order the pieces of a rough stretch whose points are closer together than about 1e-6 × √(distance × largest coordinate). A run may, rarely, be split there, or leave a stray speck, of about that size.
