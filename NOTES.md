# Notes

## Rules that must always hold
1. A later print always covers an earlier one in the same cell, and disturbs no other cell.
2. My account is accepted exactly when it leaves the same visible prints as the real mud, whatever really happened.
3. The order of two animals matters only when the evidence settles it.
4. Every cell that differs glows, and no other does.
5. Every puzzle can be solved by typing what the mud shows: no trail, speed or pause is hidden.
6. When I say that one thing happened before another, that's how it's acted out, and nothing that I've told is lost: each journey keeps its gait and destination, each pause its place, and each order holds until I contradict it or take it back, whatever I add, reword, move or gather afterward.
7. A statement that's refused tells me why, and leaves my account as it was.
8. Taking a change back leaves my account, with its told orders, exactly as it was before that change, and touches no other tide.
9. A rewording replaces only the event that I began it on.
10. Holding Delete to clear the line never removes an event.
11. Taking the offered steps, one after another, solves any tide, from whatever account I've got myself into.
12. A hint never tells me an order that the mud doesn't settle: both events tread on the marked cell, and the later one leaves the print that the riverbed shows there.
13. Asking for a hint changes no account, told order or change to take back, and never loses what I've typed.
14. Gathering never changes a print on my patch, so a solved tide stays solved.
15. One Ctrl-T after a gathering that moved something puts my account back exactly as it was.
16. Saying an order that's already true changes no event, whether I type it afresh or add it to a rewording.
17. A missed pause is accepted wherever my account has the animal at that place, in the order that I give.

## Other rules
A clause is the part of a statement that names one event.

### Tides and prints
- A tide's number alone decides its puzzle, and generated tides grow from 5 events to 11. There's none before the first: Ctrl-P does nothing there, and an argument that isn't a tide's number ends the program with a message and exit code 2.
- One animal moves at a time. A journey's first print is in its first cell of mud, and all of its prints point one way. Places take no prints, and all pauses at a place are in the same cell beside it.

### Statements
- Capitals, "the", and the marks `,.;!` are ignored. The first letters of a name or a verb will do, and so will the present tense. "Stopped", "stood" and "waited" mean "paused", and "by" means "at".
- A statement with no "before" or "after" always adds events. With one, unless it's already true, a clause means the latest event like it that leaves its animal's own order alone, or else the latest of all, and adds an event only if there's none. A clause with "from" or "at" isn't about an event that starts somewhere else.
- A new event goes at the end of the account, unless "from", "at", "before" or "after" puts it earlier. If the statement has already named an event of its animal's, it goes straight after that, and is refused if it would go nowhere there. Only where its place would reverse a told order does it go elsewhere, as late among its animal's events as the told orders allow. If every such place would break a "from" or "at", move a pause or leave a journey going nowhere, the statement is a contradiction.
- A statement is refused if it mixes "before" with "after", sends an animal to where it already is, says that it's somewhere that it isn't, or would carry a pause off to another place. It doesn't rearrange journeys that it doesn't name in order to fit: after log, oak, den, "fox ran to den before fox ran to log" is refused, though oak, den, log would do.
- Wherever either an animal or a gait could come next, a refusal offers both. It shortens the word that it quotes, if that's needed to fit in 80 columns.

### Pauses
- A pause with no "at" is wherever its statement last left the animal. Failing that, a new one is where the statement next says that the animal is, as in "fox paused then ran from den to oak".
- To keep a pause at its place, a journey that's reordered takes its pauses along, a new journey goes after them, and a clause that could only mean a pause by moving it adds a new one. To move a pause, use Shift and an arrow, reword it with "before" or "after", or reword the journey before it. Rewording it with only "at" doesn't move it.
- A missed pause goes to the latest visit that fits, even if an earlier one would keep an overlap. After another event of its animal's in the same statement, it goes to the next visit that fits. To make way for it, a reworded pause may go to another visit to its place, and a new journey may go earlier. But a journey with no "from", "before" or "after" is what happened next, so "fox ran to oak then paused at log" is refused.

### Told orders
- An order is remembered even if it was already true. Rewording an event keeps its orders, Shift with an arrow drops just the pair that it reverses, and gathering tells and drops none.
- If a statement contradicts a chain of told orders, any order in that chain may be dropped. If it changes an animal's own order, only the order of the events that it doesn't name or take along still counts in a chain.
- Putting one animal before another changes no trail. It keeps the other overlaps that show, as far as the told orders allow.

### Editing
- In a rewording with "before" or "after", a clause about another event that's been told doesn't replace the selected one, unless it only changes that one's gait, or every clause is like that. If the rewording is true with the selected event where it stands, nothing is moved or added.
- Going to another tide clears the line and ends a rewording. So does Ctrl-T during a rewording, which still takes a change back. Removing the event ends its rewording, and moving it or gathering doesn't.
- "From" and "at" are checked only when they're typed. Removing, moving or rewording a journey changes where its animal's next event starts, with no warning. A rewording that would leave the next journey going nowhere is refused. If a removal or a move does that, the journey stays in the account and leaves no prints.
- Tab and Delete act on the selected event only while nothing is typed. After Delete has erased a character, Ctrl-D counts as another key. The mouse doesn't, and nor does Delete with Shift, Ctrl or Alt.
- Enter on an empty line skips the acting. It ends a rewording if there is one, and otherwise goes on from a solved tide.
- An accepted statement is a change even if it was already true. A move, a removal or a gathering isn't one if it leaves the events and the told orders as they were.
- Outside a rewording, Ctrl-T leaves what's typed alone. It always clears the reason for a refusal, and selects the event that was selected just before the change.
- In a gathering, the selected event keeps its row, its animal's events keep their order, and the others keep theirs. Ctrl-O skips any acting, starts none, and leaves the line alone. Even if nothing moved, it says "The heron's events are together." if they're in neighboring rows, and otherwise "The heron's events are as close as they can get." On an empty account it says "Nothing to gather." Each looks like a refusal's reason, and goes when that would.

### The screen
- During the acting, the footfall that has just landed is highlighted unless it glows, and the verdict waits. No trail is lit then, or once the tide is solved.
- Lighting never looks like a glow, and neither it nor a hint's mark hides a print or a glow, or needs color.
- The message that begins "Nearly" is given only when putting the animals in another order would solve the tide.
- A long row of the account may be cut short, and a long statement scrolls in the line.

### Hints
- The same account on the same tide always gets the same hint. Its step is about an animal whose print is in the marked cell, on either patch. If reordering the animals would be enough, every step only does that, even if my events aren't what really happened. Otherwise the steps mend one animal's events at a time, from the first that isn't what happened, and may remove one that's put back later.
- An offered statement is accepted as it stands, and changes my events or their order. It says where each event starts. If I've told the very same trail more than once, an offered order repeats it as often as it takes to name the last one.
- Nothing ends a hint but what README.md lists. Its message says to press Enter or Delete only while that key would take its step, and otherwise describes the cell. A third press doesn't offer the step again, even if I've erased it or selected another event.
- If I'm rewording, or the line holds anything but the statement just offered, even a space, Ctrl-G only says "Press Esc to clear the line first.", and doesn't skip the acting. Otherwise, on a solved tide, it says "Nothing glows." Neither counts as a hint.
