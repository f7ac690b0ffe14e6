# Notes

## Rules that always hold
Who may do what:
- Someone who isn't signed in sees nothing of the club.
- A pupil writes puzzles, repairs their own, and tests their classmates'. Nobody publishes in someone else's name, and only its author changes a puzzle's words or clues. Authors never count as their own testers.
- A teacher sees every answer and attempt, and invites pupils. Teachers don't write or test puzzles. A lead teacher is a teacher who also gives out roles.
- Only a teacher changes a name: their own, or that of anyone whose account they manage, even if it's invited or disabled. A teacher manages pupils, and a lead teacher everyone else. The new name shows wherever the old one did, and nothing else changes: the person stays signed in, invited or disabled, and keeps their role, puzzles and totals.

Puzzles:
- The author's answer fits every clue, and never changes, even in a repair.
- No pupil publishes the same answer twice, whatever the other puzzle's title, story, clues or status, withdrawn included. The same answer has as many houses, with the same neighbor and pet in each. Other pupils' puzzles never count, so publishing tells a pupil nothing about anyone else's answer.
- No revision, attempt, challenge, solve or giving up is ever changed or forgotten, and a revision keeps its number.
- Only a teacher accepts a puzzle, and never one that they wrote as a pupil. A classmate has to have solved it, and no challenge to any revision may fit its clues.
- An accepted puzzle's words and clues can't change. A challenge or a send-back reopens it, and nothing else does.
- A teacher can withdraw a puzzle, and so can its author while it isn't accepted. Withdrawing is final.

Testing:
- An attempt that fits every clue but differs from the author's answer is a successful challenge.
- You've only solved a puzzle if you entered its answer as a pupil, without having given up. A challenger hasn't, and goes on until they find the answer or give up.
- Each solve and each challenge comes from its tester's saved attempt.
- A tester has *finished* once they've solved the puzzle or given up. Until then, a classmate can't see the answer or other people's attempts, in the book or anywhere else.
- A finished tester can still challenge, but never gets credit for the answer, or for a challenge that only others have found. Such a street is refused while it fits the clues. One that breaks a present clue is marked and saved as a miss, whoever entered it before.
- A classmate gets nobody else's attempts at a withdrawn puzzle, even if they solved it.

Send-backs:
- No puzzle is accepted, or in the book, while a send-back stands. Only a teacher's Accept returns it to the book.
- Only a teacher sends back or cancels, in their own name, and never on their own puzzle or a withdrawn one.
- Only a puzzle's author and the teachers see its send-backs. Classmates see the status and nothing more, even after they've finished.
- A send-back with a street stands whenever that street fits the present clues, and can't be canceled.
- One with no street stands whenever the title, story and clues are those that were sent back, in any order of clues, until it's canceled. Canceling is final.
- Spacing alone never answers one. That means white space at the start or end of the title or the story, and the length of a run of spaces. Only a send-back that was saved before this rule is still answered by any difference, so that no puzzle leaves the book.
- No send-back is ever deleted or reworded.
- A teacher's street isn't a challenge, and counts in no total. A classmate who finds it is marked and credited as if it had never been attached.

The book:
- Only accepted puzzles are in the book, or have an entry at its back. An entry's answer is always the author's answer to the puzzle that has its number.
- Opening or printing the book changes nothing that's saved.

## Other rules that you'd notice
People:
- A name has up to 100 characters and isn't blank.
- An invitation still works after its sender is disabled or demoted.

Writing and repairing:
- A street has 3 to 5 houses, each with one neighbor and one pet. Their colors are always in the same order, and neighbors and pets are listed alphabetically, so their order is no hint.
- A puzzle has 1 to 15 clues, with none repeated word for word, and they only mention what's on its street.
- A title has up to 60 characters and isn't blank, and a story has up to 400. Both are saved as they're typed, spaces and all.
- The writing screen warns of a repeated answer as soon as the street is filled in. Publishing refuses it before looking at the clues, and the draft stays, but a pupil who already has 200 puzzles is told that instead. Repeats that an earlier release saved work as any other puzzles do.
- The clue composer only says "That isn't true of your answer." once the author has made a choice in it.
- Changing the clues makes a new revision. Changing only the title or the story doesn't.
- A repair that still lets a challenge through is saved, and the puzzle stays challenged.
- A refusal about the clues goes as soon as the clues or the street on the screen change. One about just the street, such as an empty house or a repeated answer, goes when the street changes. That holds when solving too, and undoing the change doesn't bring it back.

Testing:
- An attempt has to fill every house. It's refused if the clues have changed since they were shown, or if you've already tried it on this revision.
- A miss is judged only by the clues that it was made against. If later ones let it through, it's no challenge until someone enters it again.
- Until a classmate finishes, a puzzle's tabs are named "Your attempts" and "Your challenges".
- Totals are public: everyone sees how many solves and challenges each puzzle and each pupil has, but not what was entered. Misses aren't counted. The club board counts puzzles, so several challenges to one puzzle count once.

Accepting and withdrawing:
- A solve of an earlier revision counts toward acceptance. The teacher is told when nobody has solved the latest.
- Only teachers are told how many solutions a puzzle really has, and not for their own or a withdrawn one. They also see the first three that aren't the answer, in alphabetical order of the neighbors from the red house, and then of the pets.
- A solution that nobody has found or attached doesn't block acceptance, but Accept asks first if there's more than one.
- An accepted puzzle can still be played.
- Only its author and the teachers see a withdrawn puzzle, and it counts for nothing on the club board. A classmate who attempts one is told just that it has been withdrawn.

Sending back:
- A send-back has a note of up to 400 characters that isn't blank. It's refused if the title, story or clues have changed since they were shown, and the note stays on the screen.
- It may have one street, which has to fit the clues, use just the puzzle's neighbors and pets, and differ from the answer. The page offers the solutions that it shows, and goes back to "No street" if a repair takes the chosen one out of those.
- Each send-back is judged by itself. While any stands, the status is "Sent back", which comes before "Challenged" but not before "Withdrawn". Testing goes on, and earlier solves still count.
- A send-back that has no street can be canceled even once it's answered, so that it can't come back. Any teacher but the author can do that, and the page asks first.
- Send-backs are listed newest first on the puzzle's page, and on the repair screen, which retests them as the author edits. A street has the caption "The clues should rule out this street:".
- The "Sent back" shelf has all such puzzles for a teacher. A pupil has it only while one of their own is sent back, and it has just those. When it goes, they're shown "All". On a phone, the shelves wrap onto more rows, so that all of them show.

Limits:
- A pupil can publish 200 puzzles, counting withdrawn ones.
- A puzzle takes 200 attempts from each tester, who can then still give up.
- A puzzle can be sent back 20 times, counting canceled ones.
- A puzzle can have 100 revisions. If the 100th is challenged, or sent back with a street, it can never be accepted.

The book:
- Anyone in the club can open and print the book. Its puzzles are numbered from 1 with no gaps, the latest published first, so the numbers change when one joins or leaves.
- "Answers" follows the last puzzle, unless the book is empty. Each puzzle has an entry there, in the same order, with its number, title, author and answer. A classmate who hasn't finished gets "Solve this puzzle or give up to see its answer." in place of the street, on paper too.
- On paper, "Answers" starts a new page, and no entry is split between pages. No printed screen has the header's initials, name or "Sign out", but authors' names stay.

What a device keeps:
- An unpublished puzzle or an unsaved repair is kept on its author's device, and shown only to them. It outlasts a sign-out.
- A solver's unchecked street and scratchpad are kept until they sign out. So is a teacher's unsent note, for up to a day.
