# Reviews

## 2027-01-08, at 8e3f13c

I found three bugs, and saw each in the built program at 80 by 24. A statement in quotes is typed and entered, and each input begins with a fresh program.

### 1. A statement that adds an event reverses an earlier order, though it doesn't contradict it
**Input.** Tide 6: "otter walked to stone before vole walked to log", "vole walked to oak before otter walked to stone".

**Right answer.** Vole to oak, otter to stone, vole to log, which solves the tide. Both statements are true of what happened, and that's the only order that fits both. By rule 6, an order holds until it's contradicted or taken back.

**What it did.** Vole from reeds to log, vole from log to oak, otter to stone, with no warning. The first statement is now false, and the title counts 6 unexplained, 5 extra and 8 wrong on top. The same two statements solve the tide if they're entered the other way round.

A rewording does it too: "o w s then v w l", Up, Tab, type ` after v w o`, Enter. It isn't rare: in random runs of up to seven true orders, at least one in twelve reversed one.

### 2. Changing one order of a three-event statement silently drops another
**Input.** Tide 1: "h w p before v p before f r l", Up, Shift-Up, which puts the vole's pause first. Then either "d p before h w p", or "h p" and Ctrl-O.

**Right answer.** The heron's walk stays before the fox's run. That was told, and nothing contradicted it (rule 6). NOTES.md says that the order of a statement's events is remembered, that Shift with an arrow "drops just the one that it reverses", and that Ctrl-O reverses no told order. The order does hold if the vole's pause is deleted instead of moved.

**What it did.** The fox's run goes before the heron's walk, with no warning. The statement gives v p, f r l, d p, h w p. Ctrl-O gives v p, f r l, h w p, h p. With "v p before h w p" in place of the move, "d p before h w p" goes wrong in the same way.

### 3. A true rewording is refused if it names a like event that starts somewhere else
**Input.** Tide 1: "f r l then r o then r l", Tab, Ctrl-U, "fox walked to log after fox ran from den to log".

**Right answer.** The selected run, from oak to log, becomes a walk. NOTES.md says that a clause with "from" isn't about a journey that starts somewhere else, and that a clause about another told event doesn't replace the selected one. The same rewording is accepted if the last journey was a trot.

**What it did.** It refused, with "By your account the fox is at the oak then, not the den.", while the first row read "fox ran from den to log".

Pauses do it too: "f p then r l then p", Tab, Ctrl-U, "fox ran to oak after fox paused at den".

### For the owner to decide
NOTES.md allows or leaves open each of these, but they could catch a player out.
- **Should Ctrl-O pass an order that was told only by "then"?** After "h w p then v w s then h w l" it moves nothing, though no print would change and the ticket stops an event only for a print. It says "as close as they can get", and nothing on the screen shows the order that's in the way. This is the open question in NOTES.md.
- **Should the game say when it drops a contradicted order?** "h w p before v p", "v p before f r l", "f r l before h w p" gives up the first of them without a word.
- **Should removing a journey warn about the events after it?** "f r l then p then r d", Up, Up, Delete moves the pause to the den, and leaves "fox ran from den to den".
- **Should rewording a pause with "at" move it?** NOTES.md says that rewording can move a pause. But after "f r l then r o then p" and Tab, "fox paused at log" is refused. It takes a "before" or an "after".

### What else I tried, and found right
- In a terminal: the ticket's cases 6 to 8, gathering twice, undo across tides and past the empty account, holding Delete, paging during a rewording, many keys in one write, and shrinking and restoring the window.
- Capitals, punctuation, wide characters, a paste of several lines, tide 0 and the largest tide. A pasted account of 1,000 events took 0.1 s, and one of 10,000 took 5 s.
- In tests that aren't committed: hints solved all of 6,000 muddled accounts, on tides up to a million, in 36 steps at most. Where every event was already in the account, orders that agree with each other all held (30,000 runs, with gatherings), and other overlaps were kept whenever they could be (15,000 runs).
