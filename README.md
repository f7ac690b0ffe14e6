# Puzzle Club

Puzzle Club is a web app for a school club that writes small logic puzzles about who lives in which house with which pet. Pupils write the puzzles, and their classmates solve them, or challenge them by finding a second solution. Authors repair their clues, and a teacher accepts the sound puzzles into a book that can be printed, or sends one back with a note.

## Try it
Start the app from this folder. The first build can take a minute, and the club is saved in data/.

    ADMIN_EMAIL=you@example.com ADMIN_PASSWORD=a-long-password stet run

You'll play a teacher and two pupils. To change from one to another, press "Sign out" and sign in again.

1. **Sign in.** Open http://127.0.0.1:8080, and sign in with that address and password. You're the lead teacher.
2. **Invite two pupils.** Under People, invite Ann at ann@example.com, and Bo at bo@example.com. No mail is set up yet, so the terminal prints a link for each. Open each link, set the password `a-long-password`, and press "Sign in with it".
3. **Write a puzzle.** As Ann, press "Write a puzzle", and give it the title "Pet Parade". Put Ben and the dog in the red house, Ada and the fish in the yellow one, and Cleo and the cat in the green one. Add the clues "Ben lives in the red house", "Ada owns the fish" and "Ada lives somewhere left of Cleo", and press "Publish for testing".
4. **Challenge it.** As Bo, open "Pet Parade". Enter Ben with the cat, Ada with the fish and Cleo with the dog, and press "Check my answer". That fits every clue but isn't Ann's answer, so the puzzle is now "Challenged".
5. **Repair it.** As Ann, open the puzzle and press "Repair clues". Add "The dog lives somewhere left of the cat", which rules Bo's street out, and press "Save changes".
6. **Solve it.** As Bo, open the puzzle, enter Ann's answer from step 3, and check it. The puzzle is now "Ready to accept".
7. **Accept it.** As the teacher, open the puzzle and press "Accept".
8. **Print the book.** Open Book, and use your browser's Print command. The answers are at the back.

## What a teacher should know
NOTES.md has the club's rules. These are the limits of what the app does for you.

- **People join by invitation only,** since an author with a second account could test their own puzzle. People doesn't show when an invitation's mail fails, so if none arrives, check the address and invite them again.
- **To correct a name,** your own included, choose "Correct name" in its row's menu under People.
- **Lead teachers give roles, and can demote or disable each other.** If you do that to one, check People for their invitations and for any other accounts of theirs. Those go on working until you cancel or disable them.
- **What someone may do goes by their present role.** So a former teacher can solve a puzzle whose answer they saw.
- **Print the complete book from a teacher's account.** A pupil's copy only has the answers to the puzzles that they wrote, solved or gave up on.
- **Not every copy of a puzzle is caught.** A pupil can't publish the same answer twice, since a copy would have none of the first puzzle's challenges. But a different answer or author makes a new puzzle, even if only a pet was renamed. So a classmate's copy can give away the original's answer, to anyone who solves the copy or gives up on it.
- **Read a puzzle that was sent back before you accept it.** Spacing alone doesn't answer a send-back that has no street: white space at the start and end of the title and the story is ignored, and a run of spaces counts as one. Any other difference is a change, however small, such as a capital letter, a zero-width space, or a line break, tab or no-break space between words. Send-backs that were saved before this rule count even an added space.
- **A repair can give a hint.** Everyone sees a puzzle's status, and how many of its challenges still fit. So after a repair, a classmate may work out what a challenge was, or what a teacher objected to.
- **Drafts stay on a shared computer.** The page hides them from the next pupil, but the browser's developer tools can still read them, answer and all.

## What's proved
`stet prove` shows that these hold for every input. It takes Stet's store and sign-in on trust, and says nothing of a call that panics, or of data that an earlier release saved. It goes by accounts and their present roles, so it can't tell if one person has two accounts. A classmate is *still trying* a puzzle until they solve it or give up.

**Every change to the saved data keeps these rules,** including any change that's added later. src/state.stet and the type in src/puzzle.stet give them in full.
- An accepted puzzle has been solved by someone other than its author, no challenge to any of its revisions fits its clues, and no send-back stands. The solve may be of earlier clues, and there may be a second solution that nobody has made a challenge of.
- Only pupils publish and test, each in their own name, and never test their own puzzles. Only its author rewords a puzzle, and no pupil publishes the same answer twice.
- Only a teacher accepts a puzzle or sends it back, and never their own. Only a teacher changes a name. Only a teacher withdraws a puzzle, or its author while it isn't accepted, and that's final.
- Every saved attempt is rightly marked, and every solve and challenge comes from its tester's own attempt.
- An answer fits its clues and never changes. No revision, attempt, challenge, solve or send-back is lost or reworded, and the limits on puzzles, revisions, send-backs and attempts are kept.

**A puzzle's page, the list of puzzles, the book and the board keep secrets** (src/privacy.stet and src/access.stet).
- The server sends a classmate who is still trying the same reply, whatever the answer is and whatever others have attempted. They do learn the neighbors and pets, who has solved, given up or challenged, and which challenges still fit.
- No classmate is sent anything of a puzzle's send-backs, apart from whether any stands, or anyone else's attempts at a withdrawn puzzle.
- A pupil who publishes gets the same reply or refusal, whatever anyone else has published.

Those proofs don't cover the replies to other changes, or how long a reply takes. They don't hide that a withdrawn puzzle exists, or whose it is. A new query can only read puzzles and attempts through src/access.stet, though nothing stops a function that's added to src/state.stet from handing out the attempts.

**The book that the server sends has just the accepted puzzles** (src/catalog.stet). They're numbered from 1 with no gaps, and each number has its own puzzle's title, story and clues. It has that puzzle's answer too, unless the reader is a classmate who is still trying.

**The functions that decide follow the rules, once a request reaches them** (src/puzzle.stet and share/). A clue is marked as fitting just when it's true of the street. A puzzle that's neither accepted nor withdrawn can be accepted just when it's solved, no challenge fits and no send-back stands.

## What's only tested
- The server passes each fair request on, and then shows each person the right status, revisions, answer, attempts and send-backs. The tests compare it with a plain model, in src/helpers/model.tests.
- No reply to a change gives a secret away, and classmates can't see a withdrawn puzzle, an email address or, while they're still trying, who gave up.
- Visitors and disabled members get nothing of the club. Each teacher can manage just the accounts, roles and names that they should, and a corrected name shows wherever the old one did.
- Each clue's sentence says what it means, each kind of clue mentions only what it may, and only the spacing that's described above is ignored.
- The board's totals and the teacher's list of solutions are right. So are the book's order, its authors' names and its lists of neighbors and pets. Reading the book changes no total or attempt.
- Data that earlier releases saved still works, and races, out-of-date screens, lost replies and crashes do no harm.
- All that the page shows is only tested. That includes keeping unfinished work, and hiding it from the next pupil at a shared computer. Printing is checked in Chromium alone, on A4, A5 and Letter.

## Working on it
Start reading at share/clues.stet and src/puzzle.stet. src/access.stet says who may see and do what, and src/state.stet has the rules for every change. The page is in site/src/, its tests are in src/scenes/, and the tests' helpers are in src/helpers/.

    stet run --watch       # serves the app at http://127.0.0.1:8081, and follows your edits
    stet prove             # proves the claims
    stet test --scripts    # runs the tests, and opens and prints the built page in Chromium
    stet accept            # records the saved types, after they change

`--watch` and the tests need Node 22.15 or later.

The page uses Stet's look, data_table, tabs, dialog, toasts, menus, relative_time, avatar and icons. It leaves out three parts that might seem to fit.
- It doesn't use extra/sortable, since a street starts empty and moving someone swaps two houses, where a sortable list would shift the rest. The order of clues means nothing.
- The send-back form isn't a dialog, since the teacher has to be able to read the puzzle while writing, and again if it changes.
- It doesn't use extra/diff_view, which compares words and lines, since clues are only added or removed whole.

## Putting it online
Stet's pages are experimental, so try the app in your school's browsers first.

For a hosting service, run `stet release --verify --target x86_64-linux-gnu` and then `stet deploy docker`, which adds a Dockerfile and out/backup. Both need Stet's extra tools, which are a separate download. Ship everything in out/, and give it these settings.
- HOST=0.0.0.0 serves other machines, and PORT is 8080 by default. HOSTS lists the names that people call it by, separated by commas, such as notes.example.com or a router's nas.lan or nas.fritz.box. The server refuses any other, apart from an address or a local name such as localhost.
- STET_BEHIND_PROXY=https says that a proxy in front of it handles TLS. With no proxy, as on a local network, set it to `none`. Passwords and cookies then travel unencrypted.
- DATA is the folder that it saves in, which has to be on a disk that lasts. After the first start, set DATA_THERE=1, so that it won't start empty if that disk is missing. Back it up with `out/backup --from FOLDER --to NEW_FOLDER`, and never with cp.
- ADMIN_EMAIL and ADMIN_PASSWORD add a lead teacher. Use an address that's yours, since its mail can reset the password. If no lead teacher can sign in, a new address adds another.
- SMTP is the mail relay's HOST:PORT, and SMTP_LOGIN is user:password@HOST if it needs a login. MAIL_FROM is the sender's address, and SITE_URL is where a mail's links lead.

Back up before you upgrade. An earlier release may refuse data that a later one has saved, so going back can mean restoring that backup.
