# Notes

## Open questions
None.

## Rules that must always hold
1. No kept point is nearer the source than the distance, beyond the tolerance, which is the caller's if they gave one.
2. Only what's too near is thrown away: the rest of each shifted segment and each bridge is kept, apart from the details below that are finer than the tolerance. A bridge may give way to a point, if that's asked for.
3. Every piece names the one segment or corner that it came from, and lies beside it, at the distance and on the side that were asked for. The two lines of a point go further, but never more than four times the distance from their corner.
4. An arc whose radius would shrink past zero gives no piece and is reported, and no other segment is reported.
5. A run has no gaps: each piece starts exactly where the one before it ends.
6. No run crosses itself or another.
7. Numbers that can't give a sound answer are refused, with the reason.
8. Every call ends, and none panics.
9. Rounding that's well under the tolerance never moves a thin tip's offset to the other side, so long as its two ways part.
10. Every run of a grown or shrunk region is closed, and lies on the side of the region that was asked for, whatever the tolerance. Rules 1, 2 and 6 hold across all of its outlines.
11. The outlines' direction, order and starting corners don't change the curves, beyond the tolerance and the limits on rounding below.
12. Outlines that cross or touch are refused, and never become a tool path.
13. A region is refused, as `:no_closed_run`, if rounding leaves a run that can't be closed safely.
14. Corners are round unless the caller asks for pointed ones, and a call that doesn't ask pays nothing for them.
15. Asking for pointed corners changes only the corners' arcs. There are as many runs, each as open or closed as it was, and the other pieces, the dropped arcs, the tolerance and the refusals are the same.
16. Moving a drawing to map coordinates moves its offset with it, and loses nothing that's longer than the limits on rounding below.

## Other rules
- The caller may state the tolerance. Otherwise the package chooses one, and the result always says which was used.
- An arc whose radius shrinks to exactly zero is dropped and reported too. So is one whose radius is left within rounding of zero, which is 1.4e-14 of the path's size plus the distance.
- A passage that's too narrow can open into room enough for the offset. That loop is kept, as a closed run of its own.
- A path that ends at its start is still open: the corner there isn't bridged.
- The path's ends get no caps, but they do push the offset away, so a run can stop beside one.
- A path may cross itself. A run then goes on along whichever piece meets it, which may be from an earlier segment.
- A passage that's exactly twice the distance wide is kept, as a line in and a line out. One that's off by no more than the rounding of floats may go either way, or be kept in part. So may the inner side of a stretch that the path goes back along.
- A slot that's too narrow by less than the tolerance stays uncut, because runs mustn't cross.
- A tip is thin for as long as its way in and its way out, followed away from it, stay within an eighth of the tolerance of each other. That's measured once repeated points are merged, and may take any number of segments.
- If the way out then leaves to the left of the way in, left is the inner side, and likewise for right. Touching or crossing within the thin stretch counts for nothing, and nor does going exactly back along the way in. A wider loop is taken as it's drawn.
- A thin tip's offset is, within the tolerance, that of the same tip with its ways not quite touching. The outer side goes around it without a break, and the inner side gets nothing from the thin stretch. The rest of the path trims both as usual.
- At a distance below a sixteenth of the tolerance, that holds only as far as rules 2 and 6 allow. Such an offset can fit between the two ways, and there the inner side keeps it. Where the ways cross by more than twice the distance, so would the outer side, which is cut into separate runs there.
- If the path starts or ends before the ways part, the tip is taken as it's drawn. Where the path goes straight back, it's an outer corner on both sides. If it turns back by any less, the inner side is trimmed as at any corner, so rounding can lose one side of such a stretch.
- If the two segments at such a tip bend apart, the side that they bend to is the inner one. That holds too if they first cross in a loop that's no wider than an eighth of the tolerance, and shorter than a quarter of each.
- If a path steps back by more than an eighth of the tolerance and then carries on, as a GPS track may, that step's left is the path's right. Its offset is kept where it's far enough from the path, as a short run on the other side.
- Where three or more passes lie together, rounding can decide which of them gives the offset, and can split a run or lose that stretch of it. That includes a thin tip's mouth, if a way turns off sharply there and the distance is below about a quarter of the tolerance. A thin stretch that ends at its own tip, as a closed shape gone around and back does, may take either side for its inner one.
- A corner that's on the ways out of 16 earlier tips, as where a track stands still, is taken as it's drawn. That only starts once the ways out of the call's tips add up to 50,000 segments.
- A track that stands still takes no more than about six times as long at a tolerance that covers its jitter as at the default.
- Where the path retraces a stretch in the same direction, its offset may come once, or once for each pass. That holds at a distance of 0 too.
- A distance of 0 gives the path itself, uncut where it crosses itself.
- A path that's smaller than an eighth of the tolerance counts as a point, and gives no runs, even if it's a circle that's offset outward.
- A segment that stays within an eighth of the tolerance of the last point kept counts as a repeat of it: it gives no piece, and the corner there is named after the next segment.
- A piece no longer than an eighth of the tolerance is usually absorbed by the next. An arc no longer than half of it is returned as a line, and a run no longer than that is dropped, as is a lone point.
- An arc whose sweep is below 2e-16 is a line, and one whose end or center is within about 1e-162 of its start is a repeated point. Neither is reported.
- Where the offset only grazes what's too near, rounding decides where a run ends, typically to within 1e-6 × √(distance × largest coordinate), and a run of that size may come or go.
- Rounding can't order the pieces of a rough stretch whose points are closer together than about 1e-6 × √(distance × largest coordinate). A run may, rarely, be split there, or leave a stray speck, of about that size.

## Other rules for regions
The rules above hold for outlines too, across their starts, apart from those about a path's ends or its crossing itself.
- An outline that doesn't end at its start is closed by a line, which counts as one more segment. Its start is corner 0.
- The region is whatever lies inside an odd number of the outlines. Growing gives the curves outside it, and shrinking those inside it.
- Each run has the grown or shrunk region on its left. Runs may come in any order, and start anywhere.
- A piece names its outline, and its segment or corner, as the caller numbered them, even if it runs against the way that was drawn.
- Each dropped arc is reported once, in order of outline and then segment.
- One tolerance covers the call, and goes by the size of the whole drawing.
- A distance of 0 gives the outlines themselves, with the region on their left. No outlines give no runs.
- A refusal for crossing or touching names one such pair of segments. Neighbors that only meet at their corner don't count, and nor do two places within one thin tip whose ways part. A miss by less than an eighth of the tolerance may be refused too.
- An outline that counts as a point is refused and named, and so is one with a bad number.
- Two places that touch but aren't in the same thin tip are refused, as where an outline steps straight back and carries on, or two spikes share their base. So is an outline that only goes out and back, since its ways never part.
- A touch counts both as it's drawn and once repeated points are merged. A repeated point's touch is named after the next segment. Merging on both sides of a gap can close one of up to a quarter of the tolerance.
- Which of several nearly repeated points is kept goes by the direction. So that can decide whether an outline of about an eighth of the tolerance is a point, or whether passes that lie within it touch.
- An outline that ends within an eighth of the tolerance of its start is stretched to close, and its closing line gives no piece. An arc that's stretched may come as two pieces, and so may a circle's offset, split at the circle's start.
- Two parts that are exactly twice the distance apart keep a run each.
- Where three passes lie together, an outline is thin all over, or a thin tip ends where it starts, the rule for thin tips may give no sound answer. Every tip of that call is then offset as it's drawn, so a piece beside one may be named after either of its ways. So it is at a distance of a sixteenth to an eighth of the tolerance.
- Where rounding would split a run, it's joined, by stretching a piece or adding a short line with that piece's origin. A stray speck that isn't closed is dropped.

## Other rules for pointed corners
- An outer corner's arc gives way to two straight lines, even beside a curved segment. They leave its start and reach its end in the directions that it did, and both are named after that corner.
- A corner that can't take a point keeps its arc, and that's no failure. So it is if the point would be more than four times the distance away, if either line would come nearer than the distance to any of the source, or if the arc was trimmed.
- Two corners that could each take a point, but whose lines would cross, both keep their arcs, so that the outlines' order doesn't choose. A corner that keeps its arc for another reason is in no point's way.
- A point may touch a run or another point, as in a passage that's exactly twice the distance wide, and may be exactly four times the distance from its corner, once repeated points are merged. A miss by no more than the rounding of floats may go either way. Too near by any more is too near, whatever the tolerance, because runs mustn't cross.
- An arc that's lost no more than an eighth of the tolerance counts as whole.
- A corner whose arc is within the tolerance of its point may come either way. Today it stays round up to three quarters of the tolerance.
- A point goes by its arc's directions, so rounded coordinates can move it by more than the tolerance, or decide whether it's taken. That holds in a thin tip too.
- Where a region's thin tips are offset as they're drawn, a bend within one may stay round.
- Pointed corners take at most about twice as long as round ones.
