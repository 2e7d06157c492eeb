# Reviews

## 2027-01-08, at 8e3f13c

I found three bugs, and saw each in the built program at 80 by 24. A statement in quotes is typed and entered, and each input begins with a fresh program.

### 1. A statement that adds an event reverses an earlier order, though it doesn't contradict it
**Input.** Tide 6: "otter walked to stone before vole walked to log", "vole walked to oak before otter walked to stone".

**Right answer.** Vole to oak, otter to stone, vole to log, which solves the tide. Both statements are true of what happened, and that's the only order that fits both. By rule 6, an order holds until it's contradicted or taken back.

**What it did.** Vole from reeds to log, vole from log to oak, otter to stone, with no warning. The first statement is now false, and the title counts 6 unexplained, 5 extra and 8 wrong on top. The same two statements solve the tide if they're entered the other way round.

A rewording does it too: "o w s then v w l", Up, Tab, type ` after v w o`, Enter. It isn't rare: in random runs of up to seven true orders, at least one in twelve reversed one.

### 2. Changing one order of a three-event statement silently drops another
**Input.** Tide 1: "h w p before v p before f r l", Up, Shift-Up, which puts the vole's pause first. Then either "d p before h w p", or "h p" and Ctrl-O.

**Right answer.** The heron's walk stays before the fox's run. That was told, and nothing contradicted it (rule 6). NOTES.md says that the order of a statement's events is remembered, that Shift with an arrow "drops just the one that it reverses", and that Ctrl-O reverses no told order. The order does hold if the vole's pause is deleted instead of moved.

**What it did.** The fox's run goes before the heron's walk, with no warning. The statement gives v p, f r l, d p, h w p. Ctrl-O gives v p, f r l, h w p, h p. With "v p before h w p" in place of the move, "d p before h w p" goes wrong in the same way.

### 3. A true rewording is refused if it names a like event that starts somewhere else
**Input.** Tide 1: "f r l then r o then r l", Tab, Ctrl-U, "fox walked to log after fox ran from den to log".

**Right answer.** The selected run, from oak to log, becomes a walk. NOTES.md says that a clause with "from" isn't about a journey that starts somewhere else, and that a clause about another told event doesn't replace the selected one. The same rewording is accepted if the last journey was a trot.

**What it did.** It refused, with "By your account the fox is at the oak then, not the den.", while the first row read "fox ran from den to log".

Pauses do it too: "f p then r l then p", Tab, Ctrl-U, "fox ran to oak after fox paused at den".

### For the owner to decide
NOTES.md allows or leaves open each of these, but they could catch a player out.
- **Should Ctrl-O pass an order that was told only by "then"?** After "h w p then v w s then h w l" it moves nothing, though no print would change and the ticket stops an event only for a print. It says "as close as they can get", and nothing on the screen shows the order that's in the way. This is the open question in NOTES.md.
- **Should the game say when it drops a contradicted order?** "h w p before v p", "v p before f r l", "f r l before h w p" gives up the first of them without a word.
- **Should removing a journey warn about the events after it?** "f r l then p then r d", Up, Up, Delete moves the pause to the den, and leaves "fox ran from den to den".
- **Should rewording a pause with "at" move it?** NOTES.md says that rewording can move a pause. But after "f r l then r o then p" and Tab, "fox paused at log" is refused. It takes a "before" or an "after".

### What else I tried, and found right
- In a terminal: the ticket's cases 6 to 8, gathering twice, undo across tides and past the empty account, holding Delete, paging during a rewording, many keys in one write, and shrinking and restoring the window.
- Capitals, punctuation, wide characters, a paste of several lines, tide 0 and the largest tide. A pasted account of 1,000 events took 0.1 s, and one of 10,000 took 5 s.
- In tests that aren't committed: hints solved all of 6,000 muddled accounts, on tides up to a million, in 36 steps at most. Where every event was already in the account, orders that agree with each other all held (30,000 runs, with gatherings), and other overlaps were kept whenever they could be (15,000 runs).

## 2027-01-08, a second look, at 687a82f

I looked where the review above didn't: at statements that change an animal's own order, animals that come back to a place, rewordings that add a true order, and the terminal itself. I found four more bugs, numbered on from those above, and saw each in the built program at 80 by 24. Each input begins with a fresh program, on tide 1 unless it names another.

### 4. A statement that changes an animal's own order reverses a told order, though it doesn't contradict it
**Input.** "v t l", "o r o", "v t d", "o r r", "o r r before v t l", "v t d before o r o before v t l". Unlike in bug 1, neither order adds an event.

**Right answer.** v t d, o r o, o r r, v t l, which fits both statements and keeps the otter's own order (rule 6). The vole's old order is no obstacle, since NOTES.md counts an animal's own order "unless the statement changes it". The program gives this answer if "v t d before v t l" is entered just before the last statement, which says the same thing.

**What it did.** v t d, o r o, v t l, o r r, with no warning. "o r r before v t l" is now false.

### 5. Adding an order that's already true to a rewording changes the account, and can unsolve the tide
**Input.** Tide 232: "d p", "d w s", "v t n", "h r p", "d w p", "d p", "f p", "o t d", "f r l", "h w r", "f r o", which solves it. Up eight times, to the vole's trot. Tab, type ` after deer paused`, Enter.

**Right answer.** Nothing moves, as the trot already follows the deer's first pause. NOTES.md says that a statement with "before" or "after" "changes no event if it's already true of the account". The same words change nothing when they're entered without Tab.

**What it did.** It moved the trot past the deer's second pause, and "✓ Solved" became "1 wrong on top".

It can also make up an event: "f r o then r d then p then r o", Tab, type ` after fox paused at den`, Enter. The fox had just paused at the den, but a second pause there is added at the top.

### 6. Missed pauses are refused if the animal comes back to where the first one was
**Input.** "v r l then t r", "vole paused at reeds then paused at log".

**Right answer.** A pause at the reeds, the run to the log, a pause there, and the trot back. The vole is at those places in that order, so none of NOTES.md's reasons for a refusal applies. The statement is accepted if the vole trots on to the oak instead.

**What it did.** It refused, with "By your account the vole is at the reeds then, not the log." It does the same with "before" in place of "then".

One pause is enough in a rewording: "f r r then r d", Tab, type ` after fox paused at den`, Enter. That gives "By your account the fox is at the reeds then, not the den." The same words are accepted without Tab.

### 7. A rewording is refused if it leaves the next journey going nowhere
**Input.** "f r l then r o", Up, Tab, Ctrl-U, "fox ran to oak".

**Right answer.** The first run goes from den to oak, and the second stays and leaves no prints. NOTES.md says so of "removing, moving or rewording a journey". If the owner prefers a refusal, then that line is wrong, and the message should name the journey that's in the way.

**What it did.** It refused, with "The fox would already be at the oak.", though the run that's being reworded starts at the den.

### For the owner to decide
- **Should a told order give way to an animal's own order, which was never told?** "f w l", "d r s", "f r o", "f r o before d r s", "d r s before f w l" silently drops the first order, though f r o, d r s, f w l fits both. NOTES.md allows it, but a player who has told the fox's journeys the wrong way round loses a true order.
- **Should a missed pause go to an earlier visit, if that keeps an overlap?** On tide 3, "h w p", "f r r then w d", "fox paused at den before heron walked to pool" puts the pause at the fox's return. So the heron moves to the end, and now covers the fox. A pause before the fox set off would have moved nothing.
- **Should a long row show its whole destination?** Once the account scrolls, a marked row can read "otter trotted from stone to ree…✗".

### What else I tried, and found right
- In a terminal: the wheel and clicks, also during a rewording and behind the help page, Shift-Tab, holding Ctrl-D on a typed line, Ctrl-_, control characters in a paste, Ctrl-O with Caps Lock, Ctrl-Z and `fg` with a statement half typed, a window of 120 by 40, bad arguments and no terminal.
- With a driver that isn't committed: 150,000 true orders that say where each event starts and agree with each animal's own order, mixed with gatherings. None was refused or changed a trail, and none was lost (checked where no trail was repeated).
- Hints solved all of 12,000 accounts that came from random play, with repeated events, rewordings, moves, gatherings and undo. No step was refused, and no offered order changed a trail.
- Each of tides 7 to 20,006 has the right number of events, and is made in under 5 ms.
