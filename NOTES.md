# Notes

## Rules that must always hold
1. A later print always covers an earlier one in the same cell, and disturbs no other cell.
2. My account is accepted exactly when it leaves the same visible prints as the real mud, whatever really happened.
3. The order of two animals matters only when the evidence settles it.
4. Every cell that differs glows, and no other does.
5. Every puzzle can be solved by typing what the mud shows: no trail, speed or pause is hidden.
6. When I say that one thing happened before another, that's how it's acted out, and nothing that I've told is lost: each journey keeps its gait and destination, each pause its place, and each order holds until I contradict it or take it back, whatever I add, reword, move or gather afterward.
7. A statement that's refused tells me why, and leaves my account as it was.
8. Taking a change back leaves my account, with its told orders, exactly as it was before that change, and touches no other tide.
9. A rewording replaces only the event that I began it on.
10. Holding Delete to clear the line never removes an event.
11. Taking the offered steps, one after another, solves any tide, from whatever account I've got myself into.
12. A hint never tells me an order that the mud doesn't settle: both events tread on the marked cell, and the later one leaves the print that the riverbed shows there.
13. Asking for a hint changes no account, told order or change to take back, and never loses what I've typed.
14. Gathering never changes a print on my patch, so a solved tide stays solved.
15. One Ctrl-T after a gathering that moved something puts my account back exactly as it was.
16. Saying an order that's already true changes no event, whether I type it afresh or add it to a rewording.
17. A missed pause is accepted wherever my account has the animal at that place, in the order that I give.

## Other rules
- A tide's number alone decides its puzzle. Generated tides grow from 5 events to 11, and any tide can be visited without solving those before it.
- Each tide keeps its account, its changes and its count of hints until the program ends. Nothing is saved.
- Each animal sets off from its home, and afterward from wherever it last stood.
- One animal moves at a time: each event ends before the next begins.
- A journey's first print is in its first cell of mud, and all of its prints point one way. Places take no prints.
- All pauses at a place are in the same cell beside it.
- A pause with no "at" is wherever its statement last left the animal. Failing that, a new one is where the statement next says that the animal is, as in "fox paused then ran from den to oak".
- A statement with no "before" or "after" always adds events. With one, it changes no event if it's already true of the account. Otherwise a clause means the latest event like it that leaves its animal's own order alone, or else the latest of all, and adds an event only if there's none.
- A pause that's been told stays at its place. A clause that could only mean it by moving it adds a new pause, a journey that's reordered takes its pauses along, and a new journey goes after them. To move a pause, use Shift and an arrow, reword it with "before" or "after", or reword the journey before it. Rewording it with only "at" doesn't move it.
- A missed pause goes to the latest visit that fits, even if an earlier one would keep an overlap. After another event of its animal's in the same statement, it goes to the next visit that fits.
- To make way for a missed pause, a reworded pause may go to another visit to its place, and a new journey may go earlier. But a journey with no "from", "before" or "after" is what happened next, so "fox ran to oak then paused at log" is refused.
- "Fox paused before fox ran to oak" adds a second pause if the fox's only one is at the oak.
- "Fox paused after fox ran to log" means a pause at the log, and adds one even if there's a later pause somewhere else.
- A statement doesn't rearrange journeys that it doesn't name in order to fit. After log, oak, den, "fox ran to den before fox ran to log" is refused, as the fox starts at the den, though oak, den, log would fit.
- "And" means "then".
- A clause with "from" isn't about a journey that starts somewhere else.
- A new event goes at the end of the account, unless "from", "at", "before" or "after" puts it earlier. It's its animal's next event after any that the statement has already named, and with no told order in the way, it's refused if it would go nowhere there.
- Where that would reverse a told order, a new event goes as late among its animal's events as the told orders allow. If every such place would break a "from" or "at", move a pause or leave a journey going nowhere, the statement is a contradiction.
- A statement tells the order of every pair of its events, which is remembered even if it was already true. The order of separate statements isn't. Rewording an event keeps its orders, and Shift with an arrow drops just the pair that it reverses.
- If a statement contradicts a chain of told orders, it wins, and any order in that chain may be dropped, without a message. An animal's own order counts as part of a chain. If the statement changes it, only the order of the events that it doesn't name or take along still counts.
- Putting one animal before another changes no trail. It keeps the other overlaps that show, as far as the told orders allow.
- A statement is refused if it mixes "before" with "after", sends an animal to where it already is, says that it's somewhere that it isn't, or would carry a pause off to another place.
- Wherever either an animal or a gait could come next, a refusal offers both. It shortens the word that it quotes, if that's needed to fit in 80 columns.
- "From" and "at" are checked only when they're typed. Removing, moving or rewording a journey changes where that animal's next event starts. There's no warning about the events after it. A rewording that would leave the next journey going nowhere is refused. Removing or moving a journey can still do that, and then it stays in the account and leaves no prints.
- A rewording with "before" or "after" moves and adds nothing if it's true with the selected event where it stands. Its order is remembered.
- In a rewording with "before" or "after", a clause about another event that's been told doesn't replace the selected one, unless it only changes that one's gait, or every clause is like that.
- Tab and Delete act on the selected event only while nothing is typed.
- After Delete has erased a character, Ctrl-D counts as another key. The mouse doesn't, and nor does Delete with Shift, Ctrl or Alt.
- Going to another tide clears the line and ends a rewording. Removing an event ends its rewording, and moving it or gathering doesn't.
- A change is an accepted statement, even one that was already true, a rewording, a removal, a move or a gathering. A refused statement isn't one, and nor is a move, a removal or a gathering that leaves the events and the told orders as they were.
- One press of Ctrl-T both ends a rewording, as Esc does, and takes back a change. Otherwise it leaves what's typed alone. It clears the reason for a refusal, and selects the event that was selected just before the change.
- Ctrl-O gathers the selected event's animal's events around it. The selected event keeps its row. Each of the others comes as close as it can without passing one of its own, changing a print or reversing a told order, even one told by "then". The other animals' events keep their order, and no order is told or dropped.
- Ctrl-O skips any acting, starts none, and leaves the line alone. Even if nothing moved, it says "The heron's events are together." if they're in neighboring rows, and otherwise "The heron's events are as close as they can get." On an empty account it says "Nothing to gather." Each looks like a refusal's reason, and goes when that would.
- While the account is acted out, the footfall that has just landed is highlighted, unless it glows.
- The message that begins "Nearly" is given only when putting the animals in another order would solve the tide.
- A long row of the account may be cut short.
- The verdict waits until the acting has ended.
- No trail is lit during the acting, or once the tide is solved. Lighting never looks like a glow, and neither it nor a hint's mark hides a print or a glow, or needs color.
- A glowing cell of the selected trail keeps its glow, and its print turns italic.
- The same account on the same tide always gets the same hint. Its step is about an animal whose print is in the marked cell, on either patch.
- An offered statement is accepted as it stands, and changes my events or their order. It says where each event starts, as the account's panel does.
- If reordering the animals would be enough, every step only does that, even if my events aren't what really happened. Otherwise the steps mend one animal's events at a time, from the first that isn't what happened, and may remove one that's put back later.
- If I've told the very same trail more than once, an offered order repeats it as often as it takes to name the last one. Such a statement can be longer than the line, which scrolls.
- A hint ends at any change to the account, Ctrl-T, Esc or going to another tide. Typing, selecting, Tab, Ctrl-R, Enter alone, a refused statement, and a move or a gathering that did nothing keep it.
- A hint's message says to press Enter or Delete only while that key would take its step, and otherwise describes the cell. A third press doesn't offer the step again, even if I've erased it or selected another event.
- If I'm rewording, or the line holds anything but the statement just offered, even a space, Ctrl-G only says "Press Esc to clear the line first.", and doesn't skip the acting. Otherwise, on a solved tide, it says "Nothing glows." Neither counts as a hint.
