# Notes

## Open questions
- **Is a puzzle that's published again a new puzzle?** Here it is. So an author can shed a challenge by publishing the same clues afresh, and a classmate who gave up on the first copy can solve the second. The teacher's only warning is the count of solutions. Instead, a puzzle could inherit the challenges and finishes of its author's others that have the same answer.
- **Should a miss become a challenge if a later revision lets it through?** Here it doesn't until someone enters it again, since the brief only retests challenges. So a puzzle can be accepted with a second solution among its attempts, and anyone who has finished can copy that one for the credit. Instead, misses could be retested too.
- **May a teacher who is made a pupil test puzzles whose answers they've seen?** Here they may, and their solve is enough for acceptance. Instead, they could be kept from solving any puzzle that's older than their demotion.
- **Should a teacher's invitations end when they're disabled or demoted?** Here they don't, so that their pupils can still join. But a lead teacher who has invited a second address of their own can come back by it, unless that's canceled under People.
- **Does a solve of an earlier revision count toward acceptance?** Here it does. Solving shows you the answer, so a small club could otherwise run out of testers for a repaired puzzle. But an author can replace every clue after a solve, and the puzzle stays ready. The teacher is told when nobody has solved the latest revision.
- **May a repair change the answer?** Here it may not, since the brief has authors repair their clues. Otherwise an author could escape a challenge by adopting it.
- **Has a challenger "solved it"?** Here they haven't. They go on until they find the author's answer, or give up.
- **What if a second solution turns up after acceptance?** Here the puzzle loses its acceptance, and goes back to its author.
- **Are totals part of "other people's attempts"?** Here they aren't. Everyone sees how many solves and challenges each puzzle and each pupil has, but not what was entered. Wrong attempts aren't counted.
- **May a classmate who is still trying see how many challenges still fit?** Here they may. So when a repair rules one out, they learn that it broke a new clue. If that clue rules out just one solution, they can work out the whole challenge. Hiding this would mean hiding the puzzle's status too.
- **Should signing out erase a pupil's drafts?** Here it doesn't, so that they can finish next time. The page hides a draft from the next pupil, but one who opens the browser's developer tools could read its answer. `erase_unsent_at_sign_out` in the page's settings would erase it.
- **Are the limits on puzzles, revisions and attempts high enough?** They're given below, and the brief has none. Nothing is ever deleted, so without them one pupil could fill the workshop until it wouldn't open.

## Rules that always hold
Who may do what:
- A pupil writes puzzles, repairs or withdraws their own, and tests their classmates'.
- A teacher sees every answer and attempt, accepts or withdraws puzzles, and invites pupils. Teachers don't write or test puzzles.
- A lead teacher is a teacher who also gives out roles.
- Someone who isn't signed in sees nothing of the club.

Puzzles:
- Nobody publishes in someone else's name, and only its author changes a puzzle's words or clues.
- The author's answer fits every clue, and never changes.
- Authors never count as their own testers.
- An attempt that fits every clue but differs from the author's answer is a successful challenge.
- No revision, attempt, challenge, solve or giving up is ever changed or forgotten, and a revision keeps its number.
- Each solve and each challenge comes from its tester's saved attempt.
- You've only solved a puzzle if you entered its answer as a pupil, without having given up.
- Only a teacher accepts a puzzle, and never one that they wrote as a pupil.
- A puzzle is only accepted if a classmate has solved it, and no challenge to any revision fits its clues.
- An accepted puzzle only reopens by a challenge that fits.
- Withdrawing is final, and only a teacher can withdraw an accepted puzzle.
- Classmates can't see the answer or other people's attempts until they solve the puzzle or give up.

## Other rules that you'd notice
- People join by invitation only, since a second account would let an author test their own puzzle.
- A street has 3 to 5 houses, each with one neighbor and one pet. Their colors are always in the same order.
- Neighbors and pets are listed alphabetically, so their order is no hint.
- A puzzle has 1 to 15 clues, with none repeated word for word, and they only mention what's on its street.
- A pupil can publish 200 puzzles, counting withdrawn ones. A puzzle can have 100 revisions, and takes 200 attempts from each tester, who can then still give up.
- Changing the clues makes a new revision. Changing only the title or the story doesn't.
- A repair that still lets a challenge through is saved, and the puzzle stays challenged.
- An attempt has to fill every house. It's refused if the clues have changed since they were shown, or if you've already tried it on this revision.
- Once you've seen the answer, you can still challenge the puzzle, but entering the answer, or a challenge that only others have found, is refused.
- An accepted puzzle can still be played. Its author can't change or withdraw it.
- Only its author and the teachers see a withdrawn puzzle, and it counts for nothing on the club board. A classmate who attempts one is told just that it has been withdrawn.
- Only teachers are told how many solutions a puzzle really has. One that nobody has found doesn't block acceptance.
- What you may do goes by your present role.
- The club board counts puzzles, so several challenges to one puzzle count once.
- An unpublished puzzle or an unsaved repair is kept on its author's device, and shown only to them. A solver's unchecked street and scratchpad are kept there too, until they sign out.
