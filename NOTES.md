# Notes

## Open questions
- Is it enough that a lane which listed a destination several times keeps rule 6 for its longest list? With an exit listed 30 times and then a turn 30 times, it's dealt as it always was, so the turn is owed 15 cars after the first 30. If it's then given just the two, it can't both keep that debt and be within 2 cars. It keeps the debt, and pays it off with the next cars.

## Rules that must always hold
1. No car appears or vanishes. Through any changes to the roads, the cars on them equal those admitted minus those that left, and none is in or heading for a removed lane.
2. No two cars are ever in the same cell.
3. No car jumps over another.
4. No car enters a junction on red.
5. A reported gridlock is a real cycle of blocked lanes that no signal change can release, and every such cycle is reported as soon as it forms, even straight after a change to the roads. A change releases one only by removing one of its lanes, or dropping a turn that it waits on. A green light would release a ring that has a car park, so that isn't a gridlock, whatever its lights show now.
6. Cars take only the turns that the caller gave, in the shares that the caller gave. However often a lane's shares change, the cars that have taken a turn differ from what it's been owed by less than the lane's number of turns and exits. Each change may add less than a billionth of a car to that, and one that adds or drops a destination starts afresh. A car that parks uses up its turn, as if it had taken it.
7. A town with a million cars is quick enough to run every frame, even if it has a million lanes. A step and its gridlocks take under 16 ms, even as a jam grows through lanes that are numbered at random, or many lanes wait for one long road. So does a change of a few lanes. A step is about as fast after a thousand of those, after new shares under 256 for every lane, or with a thousand car parks. README.md lists what stays slow.
8. However often its rate changes, the cars that have come to an entrance, admitted or still waiting, are the sum of its rates over the steps so far, rounded down. Each change may add less than a billionth of a car to that sum.
9. A change to the roads is made whole or refused whole, and disturbs only what it touches. The tick, and every other car, turn, light, entrance, car park, count and wait at a junction, are exactly as they were.
10. The numbers of lanes and junctions never shift, and are never reused. A refused change uses none.
11. A car parks only at a car park, on green, and when the lane that it's heading for was full before the step. Then it always does, if it's near enough to the line to cross.
12. The total of parked cars never falls, and counts no exit or tow.
13. A town that has never had a car park behaves exactly as it would if there were no such thing.
14. A lane whose proportions have never changed is dealt exactly as in a new town.

## Other rules
- A junction has no cells, so two cars conflict only when they want the same lane. Keeping crossing streams apart is the job of the caller's signals.
- A blocked driver doesn't change their mind: the front car of a lane keeps its turn until it has made it or parked, or a change drops that turn. So a ring of full lanes with no car park is permanent, even beside an empty side street.
- A town made from a plan is a new town, and starts its turns and counts afresh.
- A change's edits are checked in order, so the size limit holds after each one, and an edit can't name a lane that an earlier one removed. Only dead ends are judged at the end.
- A change is refused if the town has since given one of its new numbers to something else, so one that adds anything can't be made twice.
- A new lane is red at a junction with any signal, even one whose lights are all always green.
- A lane may be split at any junction, even one of its own ends.
- If one change splits a lane and gives its first part more turns, as when a side street is built, that part's front car carries on into the second part, as it would if the split were a change of its own. If the change drops that turn too, the part keeps the whole lane's deal if it's given the same turns in the same proportions, and otherwise starts afresh.
- The first part of a split lane remembers when it last sent a car, along with its flow. The second is a new lane, so it has never sent one, and goes before the rivals that have.
- If one change splits a lane and removes the part with the old stop line, the car park goes too.
- If a lane is given the turns that it has, it keeps their old order too, which breaks ties in the deal. A turn that's listed twice is compared by the sum of its shares.
- Other proportions for the same destinations keep the old order too. From then on, a turn that's listed twice is dealt as one.
- When a lane starts afresh, a front car that keeps its turn owes nothing, and doesn't count as having taken it.
- A car crosses at most one junction in a tick, however short the lanes are.
- Room is judged from where cars were before the tick, so a full ring doesn't turn as one.
- A car that can't cross drives up to the stop line. It stops at once for a red light, from any speed. There's no amber, so use a phase with no green lanes for a pause.
- An exit is at a lane's stop line, and obeys its light. Any number of lanes may send a car out of town in one tick.
- A lane that's in none of its junction's phases is always red. A jam behind it isn't a gridlock.
- A signal's offset counts from tick 0, and not from when it was set.
- Only a step brings a car to an entrance. A change of rate never rounds a part up to a whole car.
- Equal fractions, such as 1 in 7 and 2 in 14, are the same rate, so going from one to the other changes nothing.
- If two rivals for a lane have gone equally long without sending a car, the lower lane wins, and an entrance comes last.
- A car comes in from an entrance at cell 0, with speed 1. Until then it isn't admitted, and it never gives up waiting.
- Every lane needs a turn or an exit, unless it's been removed. A share of 0 is the same as no turn, and a turn that's added twice gets both shares.
- A lane may lead into itself, and if it's full and has no car park, that's a gridlock.
- Any number of lanes may park a car in one tick, even if they're all heading for the same lane, or are all in one ring.
- If a lane's front car is towed, the next one takes over its turn, and counts as dealt by the same shares. But if the lane is given other proportions while it's empty, that turn is dealt again.
- A ring leaves out the lanes that are only stuck behind it.
- A town's cells and lanes add up to at most 4,294,967,040, because lanes, their lengths and their places in the planes are stored in 32 bits. A removed lane still counts as a lane, but has no cells.
