# Notes

## Rules that must always hold
1. No kept point is nearer the source than the distance, beyond the tolerance, which is the caller's if they gave one.
2. Only what's too near is thrown away. The rest of each shifted segment and each bridge is kept, within the limits below, unless a bridge gives way to a point that was asked for.
3. Every piece names the one segment or corner that it came from, and lies beside it, at the distance and on the side that were asked for. The two lines of a point go further, but never more than four times the distance from their corner.
4. An arc whose radius would shrink past zero gives no piece and is reported, and no other segment is reported.
5. A run has no gaps, and never crosses itself or another.
6. Numbers that can't give a sound answer are refused, with the reason.
7. Every call ends and none panics, and a caller can prove both.
8. Rounding that's well under the tolerance never moves a thin tip's offset to the other side, so long as its two ways part.
9. Every run of a grown or shrunk region is closed, and lies on the side that was asked for, whatever the tolerance. If rounding leaves one that can't be closed safely, the call is refused. Rules 1, 2 and 5 hold across all of the outlines.
10. Outlines that cross or touch are refused, and never become a tool path.
11. The outlines' direction, order and starting corners don't change the curves, and moving a drawing to map coordinates moves its offset with it. Both hold to within the tolerance and the limits on rounding below.
12. Asking for pointed corners changes only the corners' arcs. There are as many runs, each as open or closed as it was, and the other pieces, the dropped arcs, the tolerance and the refusals are the same.

## Other rules
README.md gives the rest. These hold for outlines too, across their starts, apart from those about a path's ends or its crossing itself.

### Paths
- A path's ends get no caps, but they do push the offset away, so a run can stop beside one. A path that ends at its start is still open, and that corner isn't bridged.
- A path may cross itself, and a run then goes on along whichever piece meets it, even an earlier segment's. Where it retraces a stretch in the same direction, the offset may come once, or once for each pass, at any distance.
- A distance of 0 gives the path itself, uncut where it crosses itself, or the outlines themselves, with the region on their left.
- A passage that's exactly twice the distance wide is kept, as a line in and a line out. Two parts that are exactly that far apart keep a run each.
- A path may step back by more than an eighth of the tolerance and then carry on, as a GPS track does. That step's left is the path's right, so its offset is a short run on the other side, where it's far enough from the path.

### Repeated points and tiny pieces
- A segment that stays within an eighth of the tolerance of the last point kept is a repeat of that point. It gives no piece, and a corner or a touch there is named after the next segment. A path that's all repeats gives no runs, even if it's a circle that's offset outward.
- An outline that ends within an eighth of the tolerance of its start is stretched to close, and its closing line gives no piece. A stretched arc may come as two pieces, and so may a circle's offset, split at the circle's start.
- A touch between outlines counts both as they're drawn and once repeats are merged, which can close a gap of up to a quarter of the tolerance. The direction decides which repeat is kept, and so whether an outline of about an eighth of the tolerance is a point, or whether passes that lie that close touch.
- A piece no longer than an eighth of the tolerance is usually absorbed by the next. An arc no longer than half of it is returned as a line, and a run that short is dropped, as is a lone point.

### Thin tips
- A tip is measured once repeats are merged, and may stay thin for any number of segments. Its offset is, within the tolerance, that of the same tip with its ways not quite touching, even if one goes exactly back along the other. The rest of the path trims it as usual.
- At a distance below a sixteenth of the tolerance, that holds only as far as rules 2 and 5 allow. The inner side keeps an offset that fits between the two ways, and the outer side is cut into separate runs where they cross by more than twice the distance.
- If the path starts or ends before the ways part, a tip that goes straight back is an outer corner on both sides. One that turns back by any less has its inner side trimmed, so rounding can lose that side. If its two segments bend apart, the side that they bend to is the inner one, even if they first cross in a loop that's no wider than an eighth of the tolerance and shorter than a quarter of each.
- An outline may touch itself only within one thin tip whose ways part. So it's refused if it steps straight back and carries on, or if two spikes share their base.
- A thin stretch that ends at its own tip, as a closed shape gone around and back does, may take either side for its inner one.
- A region's tips may have no sound inner side: where three passes lie together, where an outline is thin all over, where a thin stretch ends at its own tip, or at a distance of a sixteenth to an eighth of the tolerance. Every tip of that call is then offset as it's drawn, so a piece beside one may be named after either way, and a bend within one may stay round.
- Once the ways out of a call's tips add up to 50,000 segments, a corner that's on the ways out of 16 earlier tips is taken as it's drawn. That happens where a track stands still. Such a track takes no more than about six times as long at a tolerance that covers its jitter as at the default.

### What rounding decides
- A tie that's missed by no more than the rounding of floats may go either way, or be kept in part. That covers a passage's width, the inner side of a stretch that the path goes back along, and the limits on a pointed corner.
- An arc is dropped and reported if its radius is left within 1.4e-14 of the path's size plus the distance. One whose sweep is below 2e-16 is a line, and one whose end or center is within about 1e-162 of its start is a repeated point. Neither of those is reported.
- The limit on rounding is about 1e-6 × √(distance × largest coordinate). Where the offset only grazes what's too near, a run's end can move that far, and a run of that size may come or go. Where a rough stretch's points are closer together than that, a run may, rarely, be split or leave a stray speck of that size.
- Where three or more passes lie together, rounding can decide which gives the offset, and can split a run or lose that stretch of it. That includes a thin tip's mouth, if a way turns off sharply there and the distance is below about a quarter of the tolerance.
- Where rounding would split a region's run, it's joined, by stretching a piece or adding a short line with that piece's origin. A stray speck that isn't closed is dropped.

### Pointed corners
- A point's lines are straight even beside a curved segment. They go by the arc's directions, so rounded coordinates can move the point by more than the tolerance, or decide whether it's taken, in a thin tip too.
- A point may touch a run, and may be exactly four times the distance from its corner once repeats are merged. Beyond the rounding of floats, a line that's too near keeps its corner round, whatever the tolerance.
- An arc that's lost no more than an eighth of the tolerance counts as untrimmed. A corner stays round if its point would be within three quarters of the tolerance of its arc. A corner that stays round for a reason of its own is in no other point's way.
- Pointed corners take at most about twice as long as round ones, and a call that doesn't ask for them pays nothing.

### Regions
- No outlines give no runs.
- The one tolerance goes by the size of the whole drawing.
- If several pairs of segments cross or touch, the refusal names one of them.
