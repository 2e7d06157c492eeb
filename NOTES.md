# Notes

## Open questions
- The spec's statements don't say where an animal sets off from. Here each animal has a home, and afterward sets off from wherever it last stood.
- The spec doesn't say whether two animals can be moving at once. Here they can't: one event ends before the next begins.
- The spec doesn't ask for progress to be saved, so nothing is.

## Rules that must always hold
1. A later print always covers an earlier one in the same cell, and disturbs no other cell.
2. My account is accepted exactly when it leaves the same visible prints as the real mud, whatever really happened.
3. The order of two animals matters only when the evidence settles it.
4. Every cell that differs glows, and no other does.
5. Every puzzle can be solved by typing what the mud shows: no trail, speed or pause is hidden.
6. When I say that one thing happened before another, that's how it's acted out, and nothing that I've told is lost.
7. A statement that's refused tells me why, and leaves my account as it was.
