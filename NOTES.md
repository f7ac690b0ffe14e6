# Notes

## Open questions
None.

## Rules that always hold
Who may do what:
- A pupil writes puzzles, repairs or withdraws their own, and tests their classmates'.
- A teacher sees every answer and attempt, accepts, sends back or withdraws puzzles, and invites pupils. Teachers don't write or test puzzles.
- A lead teacher is a teacher who also gives out roles.
- Only a teacher changes a name, so a pupil can't change even their own. That changes nothing else: the person stays signed in, invited or disabled, and keeps their role, puzzles and totals.
- Someone who isn't signed in sees nothing of the club.

Puzzles:
- Nobody publishes in someone else's name, and only its author changes a puzzle's words or clues.
- No pupil publishes the same answer twice, whatever the other puzzle's title, story, clues or status, withdrawn included. The same answer has as many houses, with the same neighbor and pet in each.
- Publishing tells a pupil nothing about anyone else's answer, so other pupils' puzzles never count.
- The author's answer fits every clue, and never changes, even in a repair.
- Authors never count as their own testers.
- An attempt that fits every clue but differs from the author's answer is a successful challenge.
- No revision, attempt, challenge, solve or giving up is ever changed or forgotten, and a revision keeps its number.
- Each solve and each challenge comes from its tester's saved attempt.
- A finished tester, who has solved the puzzle or given up, never gets credit for a challenge that only others have found, and is never refused as a copier for a street that breaks a present clue. That's marked and saved as a miss.
- You've only solved a puzzle if you entered its answer as a pupil, without having given up. A challenger hasn't, and goes on until they find the answer or give up.
- Only a teacher accepts a puzzle, and never one that they wrote as a pupil.
- A puzzle is only accepted if a classmate has solved it, and no challenge to any revision fits its clues.
- A challenge or a send-back after acceptance reopens the puzzle, and nothing else does.
- Withdrawing is final, and only a teacher can withdraw an accepted puzzle.
- Classmates can't see the answer or other people's attempts until they solve the puzzle or give up. That goes for the book too.
- A classmate gets nobody else's attempts at a withdrawn puzzle, even if they solved it.

Send-backs:
- No puzzle is accepted, or in the book, while a send-back stands. Only a teacher's Accept returns it to the book.
- Only a teacher sends back or cancels, in their own name, and never on their own puzzle or a withdrawn one.
- Only a puzzle's author and the teachers see its send-backs. Classmates see the status and nothing more, even after they've finished.
- A send-back with a street stands whenever that street fits the present clues, and can't be canceled.
- One without a street stands whenever the title, story and clues are those that were sent back, in any order of clues, until it's canceled. Canceling is final.
- Spacing alone never answers one. That means white space at the start or end of the title or the story, and the length of a run of spaces. Only a send-back that was saved before this rule is still answered by any difference, so that no puzzle leaves the book.
- No send-back is ever deleted or reworded.
- A teacher's street isn't a challenge, and counts in no total. A classmate who finds it is marked and credited as if it had never been attached.

The book:
- An answer at the back is always the author's answer to the puzzle that has its number.
- Only puzzles that are in the book have an entry.
- Opening or printing the book changes nothing that's saved.

## Other rules that you'd notice
- People join by invitation only, since a second account would let an author test their own puzzle.
- An invitation still works after its sender is disabled or demoted.
- Under People, a teacher can correct their own name, and that of anyone whose account they manage, invited or disabled ones included. A teacher manages pupils, and a lead teacher everyone else.
- A name has up to 100 characters and isn't blank. A corrected one shows wherever the old one did, including earlier attempts, send-backs, the board and the book.
- A street has 3 to 5 houses, each with one neighbor and one pet. Their colors are always in the same order.
- Neighbors and pets are listed alphabetically, so their order is no hint.
- A puzzle has 1 to 15 clues, with none repeated word for word, and they only mention what's on its street.
- A pupil can publish 200 puzzles, counting withdrawn ones. A puzzle can have 100 revisions, and takes 200 attempts from each tester, who can then still give up.
- The writing screen warns of a repeated answer as soon as the street is filled in.
- A repeated answer is refused before its clues are looked at, and the draft stays. A pupil who already has 200 puzzles is told that instead.
- A refusal about the clues goes as soon as the clues or the street on the screen change. One about just the street, such as an empty house or a repeated answer, goes when the street changes. That holds when writing, repairing and solving, and undoing the change doesn't bring it back.
- Copies that an earlier release saved work as any other puzzles do.
- A title and a story are saved as they're typed, spaces and all.
- Changing the clues makes a new revision. Changing only the title or the story doesn't.
- A repair that still lets a challenge through is saved, and the puzzle stays challenged.
- A miss is judged only by the clues that it was made against. If later ones let it through, it's no challenge until someone enters it again.
- A solve of an earlier revision counts toward acceptance. The teacher is told when nobody has solved the latest.
- An attempt has to fill every house. It's refused if the clues have changed since they were shown, or if you've already tried it on this revision.
- Once you've seen the answer, you can still challenge the puzzle, but entering the answer, or a challenge that only others have found and that still fits, is refused.
- An accepted puzzle can still be played. Its author can't change or withdraw it.
- Only its author and the teachers see a withdrawn puzzle, and it counts for nothing on the club board. A classmate who attempts one is told just that it has been withdrawn.
- Only teachers are told how many solutions a puzzle really has, and not for their own or a withdrawn one. They also see the first three that aren't the answer, in alphabetical order of the neighbors from the red house, and then of the pets.
- A solution that nobody has found or attached doesn't block acceptance, but Accept asks first if there's more than one.
- A send-back has a note of up to 400 characters that isn't blank. It's refused if the title, story or clues have changed since they were shown, and the note stays on the screen.
- It may have one street, which has to fit the clues, use just the puzzle's neighbors and pets, and differ from the answer. The page offers the solutions that it shows.
- A 100th revision can be sent back with a street, and can then never be accepted, just as if it had been challenged.
- A puzzle can be sent back 20 times, counting canceled ones, and each is judged by itself.
- While any stands, the status is "Sent back", which comes before "Challenged" but not before "Withdrawn". Testing goes on, and earlier solves still count.
- Any teacher but the author can cancel a send-back that has no street, even one that's answered, so that it can't come back. The page asks first.
- Send-backs are listed newest first on the puzzle's page, and on the repair screen, which retests them as the author edits. A street has the caption "The clues should rule out this street:".
- The "Sent back" shelf has all such puzzles for a teacher. A pupil has it only while one of their own is sent back, and it has just those. When it goes, they're shown "All".
- On a phone, the shelves wrap onto more rows, so that all of them show.
- If a repair takes a teacher's chosen street out of those offered, their form goes back to "No street".
- A teacher's unsent note is kept on their device for up to a day, until they sign out.
- What you may do goes by your present role, so a former teacher may test as any pupil may, even a puzzle whose answer they saw.
- Totals are public: everyone sees how many solves and challenges each puzzle and each pupil has, but not what was entered. Misses aren't counted.
- The count of a puzzle's challenges that still fit is public too. So when a repair rules one out, a classmate who is still trying may be able to work out what it was.
- The status is public as well. So when a repair ends "Sent back", a classmate may be able to guess what the teacher objected to.
- Until a classmate finishes, a puzzle's tabs are named "Your attempts" and "Your challenges".
- The clue composer only says "That isn't true of your answer." once the author has made a choice in it.
- Anyone in the club can open and print the book. Its puzzles are numbered from 1 with no gaps, the latest published first, so the numbers change when one joins or leaves.
- "Answers" follows the last puzzle, unless the book is empty. Each puzzle has an entry there, in the same order, with its number, title, author and answer.
- A classmate who is still trying a puzzle gets its entry with "Solve this puzzle or give up to see its answer." in place of the street, on paper too. The complete book is a teacher's.
- No printed screen has the header's initials, name or "Sign out". Authors' names stay.
- On paper, "Answers" starts a new page, and no entry is split between pages.
- The club board counts puzzles, so several challenges to one puzzle count once.
- An unpublished puzzle or an unsaved repair is kept on its author's device, and shown only to them. It outlasts a sign-out, so the browser's developer tools can still read it.
- A solver's unchecked street and scratchpad are kept on their device until they sign out.
