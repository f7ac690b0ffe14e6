# Reviews

## 2027-01-08, at 6d40941
**No bug found.**

Tried on the built server, by its calls and in Chromium:
- Strangers, pupils calling a teacher's mutations, bad streets and numbers, odd titles, and invitations that are repeated, outranked or disabled.
- A repeated call before and after a kill, 40 races of Accept against a doubled challenge, and a log that's cut short, which the server refuses to start on.
- Double clicks, Back with a dialog open, jumps between two puzzles, a five-house draft through reloads, and two repairs that clash. Also a demotion, a disabling and a withdrawal with the page open.
- Six screens at 390 pixels, and a 15-clue puzzle printed in dark mode.
- One puzzle with 100 revisions and 30 testers. Its page draws 600 attempts in 2 s, and the 6,000 that their limits allow in 18 s.

Tried in scenes: a repair and a send-back while offline, or with a lost reply or a late request, and 2,000 random steps.

### For the owner to decide
README.md or NOTES.md allows each of these, and I saw each happen. Answers A and B and the loose clues are those in the tests: Ben dog, Ada fish, Cleo cat; the same with the dog and the cat swapped; and three clues that just those two fit.

1. **An author can get challenged clues into the book.** Ann publishes the loose clues with A, and Cy challenges with B. She publishes the same title and clues with B as the answer. Cy enters B again, which now solves it, and it's "Ready to accept". The teacher is told only that it has two solutions. Should the same clues inherit the challenge?
2. **A draft's secret answer stays on a shared computer.** Ann fills in a new puzzle and signs out. Its title and whole answer are in the browser's local storage as plain text, for the next pupil's developer tools. Is keeping the draft worth that?
3. **A puzzle can be accepted while a classmate's saved attempt is a second solution.** Cy enters B, which misses a fourth clue, and Ann solves the puzzle. Its author removes that clue. B now fits, but the puzzle is "Ready to accept", on Ann's solve of the earlier clues. Should an old miss that fits count as a challenge?
4. **A space answers a send-back that has no street.** The teacher writes "Change the title", and Ann saves "Pet Parade " for "Pet Parade". The title looks the same, but the send-back says "Answered", and the puzzle is ready. Should spaces count as a change?
5. **A sound puzzle can be stuck.** If every classmate gives up, it can't be solved or accepted until a new pupil joins, and its author can't publish that answer again. It still says "Needs testers". Is that right for a small club?
6. **A pupil's book lacks the answers to puzzles that they haven't finished,** though the ticket was for a book to take home. This is the open question in NOTES.md.
7. **Former teachers keep some reach.** One who is made a pupil can solve a puzzle whose answer they saw, and that counts. A disabled teacher's invitation still lets its holder join.
8. **A classmate who is still trying sees that a repair ruled out a challenge.** With the new clue, that can tell them what the challenge was.

Two blemishes: the printed book starts with the teacher's name and "Sign out", and on the repair screen "Add at least one clue." stays after one is added, until the next save.
