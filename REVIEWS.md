# Reviews

The owner has answered every question below. Numbers 4 and 11 and the first review's two blemishes are fixed, and the other numbers stay as built.

## 2027-01-08, at 6d40941
**No bug found.**

Tried on the built server, by its calls and in Chromium:
- Strangers, pupils calling a teacher's mutations, bad streets and numbers, odd titles, and invitations that are repeated, outranked or disabled.
- A repeated call before and after a kill, 40 races of Accept against a doubled challenge, and a log that's cut short, which the server refuses to start on.
- Double clicks, Back with a dialog open, jumps between two puzzles, a five-house draft through reloads, and two repairs that clash. Also a demotion, a disabling and a withdrawal with the page open.
- Six screens at 390 pixels, and a 15-clue puzzle printed in dark mode.
- One puzzle with 100 revisions and 30 testers. Its page draws 600 attempts in 2 s, and the 6,000 that their limits allow in 18 s.

Tried in scenes: a repair and a send-back while offline, or with a lost reply or a late request, and 2,000 random steps.

### For the owner to decide
README.md or NOTES.md allows each of these, and I saw each happen. Answers A and B and the loose clues are those in the tests: Ben dog, Ada fish, Cleo cat; the same with the dog and the cat swapped; and three clues that just those two fit.

1. **An author can get challenged clues into the book.** Ann publishes the loose clues with A, and Cy challenges with B. She publishes the same title and clues with B as the answer. Cy enters B again, which now solves it, and it's "Ready to accept". The teacher is told only that it has two solutions. Should the same clues inherit the challenge?
2. **A draft's secret answer stays on a shared computer.** Ann fills in a new puzzle and signs out. Its title and whole answer are in the browser's local storage as plain text, for the next pupil's developer tools. Is keeping the draft worth that?
3. **A puzzle can be accepted while a classmate's saved attempt is a second solution.** Cy enters B, which misses a fourth clue, and Ann solves the puzzle. Its author removes that clue. B now fits, but the puzzle is "Ready to accept", on Ann's solve of the earlier clues. Should an old miss that fits count as a challenge?
4. **A space answers a send-back that has no street.** The teacher writes "Change the title", and Ann saves "Pet Parade " for "Pet Parade". The title looks the same, but the send-back says "Answered", and the puzzle is ready. Should spaces count as a change?
5. **A sound puzzle can be stuck.** If every classmate gives up, it can't be solved or accepted until a new pupil joins, and its author can't publish that answer again. It still says "Needs testers". Is that right for a small club?
6. **A pupil's book lacks the answers to puzzles that they haven't finished,** though the ticket was for a book to take home. This is the open question in NOTES.md.
7. **Former teachers keep some reach.** One who is made a pupil can solve a puzzle whose answer they saw, and that counts. A disabled teacher's invitation still lets its holder join.
8. **A classmate who is still trying sees that a repair ruled out a challenge.** With the new clue, that can tell them what the challenge was.

Two blemishes: the printed book starts with the teacher's name and "Sign out", and on the repair screen "Add at least one clue." stays after one is added, until the next save.

## 2027-01-08, second review, at 227048a
**No bug found.** This looked where the first review didn't.

Tried on the built server, by its calls and in Chromium:
- **Mail,** through a test relay: 35 invitations behind a refused address and a stalled one, an outage across a restart, and odd addresses. Links were refused after a cancellation, a disabling or a new password.
- **Accounts:** 35 sign-ins at once, 30 races of two lead teachers demoting each other, and restarts with a demoted teacher or a pupil as ADMIN_EMAIL.
- **A shared computer,** on localhost and on plain HTTP under another name: Back after a sign-out, a sign-out while offline or with the server down, and a next pupil who follows an ended session or a lost cookie.
- **Unfinished work:** two new puzzles in two tabs, Discard, a double click on Remove, and a kept repair that another device overtook. An unsent note is quoted in a notice after a reload, Back or a closed tab, and isn't put back in its form.
- **Text and layout:** a title and a story at their limits, with emoji, tabs and newlines, which a repair with no edits leaves sent back. Also right-to-left text, widths of 320, 768 and 1,024 pixels, and solving by typing names.
- **An upgrade** from 5690151, with pages open and a draft unsaved. Going back to that release is refused, and so is a second server on the same data. Data reached through a link works.
- **Size:** with 6,000 challenges to one puzzle, an attempt takes 20 ms. The book draws 600 puzzles in 4 s, and the 6,000 that 30 pupils may publish in 41 s.

Tried in scenes: publishing offline, with lost replies or with a late request, and then closing the tab.

Not tried: backups, since this toolchain can't make out/backup, and any browser but Chromium.

### For the owner to decide
No rule forbids these, and I saw each happen. Their numbers go on from the first review's.

9. **A classmate's copy gives away the original's answer.** Bo solves Ann's puzzle, and publishes its title, clues and answer as his own. Cy gives up on the copy, sees the answer, and gets a solve of Ann's by entering it. Ann's solve of the copy makes that ready too, and the book takes both, one of them "By Bo". Should the teacher be told of such a copy?
10. **An author can take away a challenger's credit.** Bo challenges Ann's puzzle, and she withdraws it. His "Challenged" on the board goes from 1 to 0. Should a challenge that sinks a puzzle still count?
11. **A misspelled name is permanent once its owner has joined.** No screen changes a name, and inviting the address again is refused. The name is printed in the book. Should a teacher be able to correct it?
12. **A teacher isn't told when an invitation's mail fails.** Inviting an address that the relay refuses succeeds, and no mail goes. Should People show that?

One blemish: on plain HTTP, with six or more of the app's windows showing in one browser, a click can take 8 s. Eight tabs in one window are fine.
