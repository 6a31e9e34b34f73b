# Notes

## Rules that must always hold
1. No car appears or vanishes. Through any changes to the roads, the cars on them equal those admitted minus those that left, and none is in or heading for a removed lane.
2. No two cars are ever in the same cell.
3. No car jumps over another.
4. No car enters a junction on red.
5. A reported gridlock is a real cycle of blocked lanes that no signal change can release, and every such cycle is reported as soon as it forms, even straight after a change to the roads. A change releases one only by removing one of its lanes, or dropping a turn that it waits on.
6. Cars take only the turns that the caller gave, in the shares that the caller gave. However often its shares change, a lane keeps what it owes. The cars that have taken a turn differ from what it's been owed by less than the length of the longest list of turns and exits that the lane has had since it last started afresh. Each change may add less than a billionth of a car to that.
7. A town with a million cars is quick enough to run every frame, even if it has a million lanes. A step and its gridlocks take under 16 ms, even as a jam grows through lanes that are numbered at random, or many lanes wait for one long road. So does a change of a few lanes. A step is about as fast after a thousand of those, after new shares under 256 for every lane, or with a thousand car parks. README.md lists what stays slow.
8. However often its rate changes, the cars that have come to an entrance, admitted or still waiting, are the sum of its rates over the steps so far, rounded down. Each change may add less than a billionth of a car to that sum.
9. A change to the roads is made whole or refused whole, and disturbs only what it touches. The tick, and every other car, turn, light, entrance, car park, count and wait at a junction, are exactly as they were.
10. The numbers of lanes and junctions never shift, and are never reused. A refused change uses none.
11. A car parks only at a car park, on green, and when the lane that it's heading for was full before the step. Then it always does, if it's near enough to the line to cross. The total of parked cars counts just those, and never falls.

## Other rules
### Driving
- A junction has no cells, so two cars conflict only when they want the same lane. Keeping crossing streams apart is the job of the caller's signals. Any number of lanes may send a car out of town or park one in a tick, even if they're all in one ring.
- A car crosses a junction without slowing, but at most one in a tick, however short the lanes are. Room is judged from where cars were before the tick, so a full ring doesn't turn as one.
- A car that can't cross drives up to the stop line, where any exit is too. It stops at once for a red light, from any speed.
- If two rivals for a lane have gone equally long without sending a car, the lower lane wins, and an entrance comes last.

### Signals and entrances
- A signal's offset counts from tick 0, and not from when it was set. There's no amber, so use a phase with no green lanes for a pause.
- A lane that's in none of its junction's phases is always red. That includes a new lane, even if the signal's other lights are all always green.
- A car comes in from an entrance at cell 0, with speed 1. Until then it isn't admitted, and it never gives up waiting.
- A new entrance starts with nothing, and a car comes in the step in which its total reaches a whole number. A new rate, even 0, keeps the waiting cars and the part of a car that has built up, which it may round up, but never to a whole car. The same rate changes nothing, and 1 in 7 is the same as 2 in 14.

### Car parks and gridlocks
- A car doesn't park if only the start of the lane ahead is taken, or if a rival gets there first. When one does park, its lane counts as having just sent a car. A car park never fills.
- A new lane has no car park. Opening one twice, or closing one that isn't there, changes nothing. Opening one takes its ring out of `gridlocks` at once.
- A ring is a gridlock even beside an empty side street, and may be one lane that leads into itself. It leaves out the lanes that are only stuck behind it, and a jam behind a light that's always red is no gridlock.

### Turns and shares
- Every lane needs a turn or an exit, unless it's been removed. A share of 0 is the same as no turn, and a turn that's listed twice gets both shares.
- Each car that crosses or parks owes every turn that turn's fraction of the shares that the car was dealt by.
- A lane's turns are compared before and after a whole change, and the same ones in the same proportions change nothing. Otherwise its front car keeps its turn if that's still offered, and the new turns start behind it, or with the first car to come if the lane is empty.
- New turns for the same destinations keep the old order, which breaks ties in the deal. A turn that's listed several times is compared by the sum of its shares, and once the proportions have changed, it's dealt as one.
- If a lane's front car is towed, the next one takes over its turn, and counts as dealt by the same shares. But if the lane is given other proportions while it's empty, that turn is dealt again.
- Out of town counts as a destination. A lane that starts afresh is dealt as in a new town, starting with its largest share. A front car that keeps its turn then owes nothing, and doesn't count as having taken it. A town made from a plan starts all of its turns and counts afresh.

### Changes to the roads
- A change refuses what a plan would. Its edits are checked in order, so the size limit holds after each one, and an edit can't name a lane that an earlier one removed.
- A change's new numbers follow on from the town's when `new_change` is called. It's refused if the town has since given one of them to something else, so one that adds anything can't be made twice.
- A new lane is empty and has never sent a car, so it goes before the rivals that have.
- A lane may be split at any junction, even one of its own ends, so long as both parts have a cell. The first part keeps its entrance, its flow and when it last sent a car. It's lit as a new lane is, and turns only into the second. The second is a new lane with the old stop line, and takes over what was owed there. If the same change removes it, the car park goes too.
- If one change splits a lane and gives its first part more turns, as for a side street, that part's front car carries on into the second part. If the change drops that turn too, the first part keeps the whole lane's deal if it's given the same turns in the same proportions, and otherwise starts afresh.
- Removing a lane drops the cars that wait at its entrance, and its signal keeps its timing. It can still be read, with its last flow, a red light and no cells, and it counts as a lane toward the size limit. Any call that would change it, give it a green or turn into it is refused.
