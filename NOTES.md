# Notes

## Open questions
- **Do cars collide inside a junction?** The spec doesn't give a junction a size, so here it has no cells. Two cars conflict only when they want the same lane. Keeping crossing streams apart is the job of the caller's signals.
- **May a blocked driver change their mind?** Here they may not: the front car of a lane keeps its turn until it has made it. That's what makes a ring of full lanes permanent, even beside an empty side street.

## Rules that must always hold
1. No car appears or vanishes. The cars on the roads equal those admitted minus those that left.
2. No two cars are ever in the same cell.
3. No car jumps over another.
4. No car enters a junction on red.
5. A reported gridlock is a real cycle of blocked lanes that no signal change can release, and every such cycle is reported.
6. Cars take only the turns that the caller gave, in the shares that the caller gave.
7. A town with a million cars is quick enough to run every frame.
