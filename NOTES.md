# Notes

## Open questions
- **Is an arc whose radius shrinks to exactly zero reported?** The spec says "past zero". Nothing is left of such an arc either, so it's dropped and reported too.
- **Is a loop inside a pocket false?** A passage that's too narrow can open into room enough for the offset. That loop isn't too close to the source, so it's kept, as a closed run of its own.
- **Who states the tolerance?** The caller may. Otherwise the package chooses one, and the result always says which was used.

## Rules that must always hold
1. No kept point is nearer the source than the distance, beyond the tolerance.
2. Only what's too near is thrown away: the rest of each shifted segment and each bridge is kept.
3. Every piece names the one segment or corner that it came from, and lies beside it, at the distance and on the side that were asked for.
4. An arc whose radius would shrink past zero gives no piece and is reported, and no other segment is reported.
5. A run has no gaps: each piece starts exactly where the one before it ends.
6. No run crosses itself or another.
7. Numbers that can't give a sound answer are refused, with the reason.
