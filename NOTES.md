# Notes

## Open questions
- The spec's statements don't say where an animal sets off from. Here each animal has a home, and afterward sets off from wherever it last stood.
- The spec doesn't say whether two animals can be moving at once. Here they can't: one event ends before the next begins.
- The spec doesn't say what "fox paused before fox ran to oak" means if the fox's only pause is at the oak. Here it adds a second pause, since moving that one would lose something that was told.
- Should a statement rearrange journeys that it doesn't name, if that would make it fit? Here it doesn't guess. After log, oak, den, "fox ran to den before fox ran to log" is refused, as the fox starts at the den, though oak, den, log would fit.
- Should "fox paused after fox ran to log" be satisfied by a later pause somewhere else? Here it means a pause at the log, and adds one.
- Should "and" leave the order open? Here it means "then".
- Should there be an undo? There's none, and Delete that's held down to clear the line goes on to remove events.
- The spec doesn't ask for progress to be saved, so nothing is.

## Rules that must always hold
1. A later print always covers an earlier one in the same cell, and disturbs no other cell.
2. My account is accepted exactly when it leaves the same visible prints as the real mud, whatever really happened.
3. The order of two animals matters only when the evidence settles it.
4. Every cell that differs glows, and no other does.
5. Every puzzle can be solved by typing what the mud shows: no trail, speed or pause is hidden.
6. When I say that one thing happened before another, that's how it's acted out, and nothing that I've told is lost: each journey keeps its gait and destination, each pause its place, and each order holds until I contradict it.
7. A statement that's refused tells me why, and leaves my account as it was.

## Other rules
- A tide's number alone decides its puzzle. Generated tides grow from 5 events to 11, and any tide can be visited without solving those before it.
- Each tide keeps its account until the program ends.
- A journey's first print is in its first cell of mud, and all of its prints point one way. Places take no prints.
- All pauses at a place are in the same cell beside it.
- A pause with no "at" is wherever its statement last left the animal. Failing that, a new one is where the statement next says that the animal is, as in "fox paused then ran from den to oak".
- A statement with no "before" or "after" always adds events. With one, it changes no event if it's already true of the account. Otherwise a clause means the latest event like it that leaves its animal's own order alone, or else the latest of all, and adds an event only if there's none.
- A pause that's been told stays at its place. A clause that could only mean it by moving it adds a new pause, a journey that's reordered takes its pauses along, and a new journey goes after them. To move a pause, use Shift and an arrow, or reword it or the journey before it.
- A new event goes at the end of the account, unless "from", "at", "before" or "after" puts it earlier.
- The order of the events within a statement is remembered, even if it was already true. The order of separate statements isn't. Rewording an event keeps its orders, and Shift with an arrow drops just the one that it reverses.
- If a statement contradicts a chain of told orders, it wins, and any order in that chain may be dropped. An animal's own order counts as part of a chain, unless the statement changes it.
- Putting one animal before another changes no trail. It keeps the other overlaps that show, as far as the told orders allow.
- A statement is refused if it mixes "before" with "after", sends an animal to where it already is, says that it's somewhere that it isn't, or would carry a pause off to another place.
- "From" and "at" are checked only when they're typed. Removing, moving or rewording a journey changes where that animal's next event starts. If that leaves a journey going nowhere, it stays in the account and leaves no prints.
- In a rewording with "before" or "after", a clause about another event that's been told doesn't replace the selected one, unless it only changes that one's gait, or every clause is like that.
- Tab and Delete act on the selected event only while nothing is typed.
- While the account is acted out, the footfall that has just landed is highlighted, unless it glows.
- The hint that begins "Nearly" is given only when putting the animals in another order would solve the tide.
- The verdict waits until the acting has ended.
