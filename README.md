# Puzzle Club

A school club's workshop for small logic puzzles about who lives in which house with which pet. Pupils write puzzles, and classmates solve them, or challenge them by finding a second solution. Authors repair their clues, and a teacher accepts the sound ones into a book that can be printed, or sends a puzzle back with a note. NOTES.md has the rules.

The book has its answers at the back. A pupil's copy only has those of the puzzles that they wrote, solved or gave up on, so print the complete book from a teacher's account.

Spacing alone doesn't answer a send-back that has no street. White space at the start and end of the title and the story is ignored, and a run of spaces counts as one. Any other difference is a change, however small: a capital letter, a zero-width space, or a line break, tab or no-break space between words. So a teacher should still read the puzzle before accepting it. Send-backs that were saved before this rule count even an added space.

A pupil can't publish the same answer twice, since a copy would have none of the first puzzle's challenges. That doesn't catch every disguised copy: a different answer or author makes a new puzzle, even if only a pet was renamed.

    ADMIN_EMAIL=you@example.com ADMIN_PASSWORD=a-long-password stet run --watch

Open http://127.0.0.1:8081 and sign in with those, as the lead teacher. Invite pupils under People, since nobody can join by themselves. `stet run` prints each invitation's link. To correct a name, your own included, choose "Correct name" in its row's menu there. Lead teachers give roles, and can demote or disable each other. `--watch` and the tests need Node 22.15 or later.

    stet prove             # proves the claims
    stet test --scripts    # runs the tests, and opens and prints the built page in Chromium
    stet accept            # records the saved types, after they change

If you disable or demote a lead teacher, check People for their invitations and for any other accounts of theirs. Those go on working until you cancel or disable them.

Start reading at share/clues.stet and src/puzzle.stet. src/access.stet says who may see and do what, and src/state.stet has the rules for every change. The page is in site/src/, and its tests are in src/scenes/.

## What's proved
The proofs take Stet's store and sign-in on trust, and say nothing of a call that panics. They go by each account's present role. So they don't stop a former teacher from solving a puzzle whose answer they saw, or an author from testing with a second account.

**For every mutation,** including any that's added later (src/state.stet, and the type in src/puzzle.stet):
- An accepted puzzle has been solved by someone other than its author, and no challenge to any of its revisions fits its clues. The solve may be of earlier clues, and there may still be a second solution that nobody has made a challenge of.
- No puzzle is accepted while a send-back stands.
- Only a teacher accepts a puzzle, and never their own. Its wording then can't change, and it only reopens by a challenge that fits or a new send-back.
- Only a teacher sends back or cancels, in their own name, and never on their own puzzle.
- A new send-back names the latest revision, and has either the present wording, under the rule that ignores spacing, or a street that fits the clues, uses just the puzzle's neighbors and pets, and isn't the answer.
- No send-back is lost, moved or reworded. Only one with no street is ever canceled, and that's never undone.
- Only a pupil publishes a puzzle, in their own name, and only its author rewords it.
- No pupil publishes an answer that another of their puzzles has, even a withdrawn one.
- Only a teacher withdraws a puzzle, or its author while it isn't accepted. After that it never changes, and takes no attempts.
- Only pupils test, each in their own name, and never their own puzzles.
- A saved attempt names the latest revision, uses just the puzzle's neighbors and pets, and is rightly marked as a miss, a solve or a challenge. If it solves or challenges the puzzle, that's recorded.
- A tester only gets a solve by an attempt that has the answer, and not once they've *finished*, which means solved the puzzle or given up.
- A tester only gets a challenge by an attempt that fits the latest clues. They never get the same one twice, or one that they could read because they'd finished.
- Each revision has 1 to 15 different clues of the club's kinds, all true of the answer. Which things each kind may mention is only tested.
- The answer never changes. No revision, attempt, challenge, solve or giving up is changed or lost, and revisions and challenges keep their order.
- Nobody adds a pupil's 201st puzzle, a puzzle's 101st revision or 21st send-back, or a tester's 201st attempt at a puzzle.
- Only a teacher changes a name, or sets someone else's, and no puzzle or attempt changes with it. Whose names each teacher may correct is only tested.

`State.rules` also checks each change as the server runs. Neither that nor the proof covers what an earlier release saved.

**For every query,** including any that's added later, since it can only look inside a puzzle, or list or count attempts, through the functions that src/main.stet names:
- A classmate gets a puzzle just when it isn't withdrawn, and its author and the teachers always do.
- A classmate gets no attempts at a withdrawn puzzle, even if they solved it.
- A classmate gets none of a puzzle's send-backs, even after finishing, and its author and the teachers get them all.
- A classmate who is still trying gets only their own attempts, and nothing of who else has missed or how often.

That a query passes all of this on in its reply is only tested. These rules don't hide who has solved or challenged a puzzle, or that a withdrawn puzzle exists and whose it is. Nor do they cover a function that's added to src/state.stet to hand out the attempts.

**For what the server sends for a puzzle's page, the list of puzzles, the book and the board** (src/privacy.stet):
- A classmate who is still trying gets the same reply or refusal, whatever the answer is and whatever others have attempted.
- Once a puzzle is withdrawn, even a classmate who has finished gets the same, whatever others have attempted.
- Every classmate gets the same whatever the send-backs are, apart from whether any stands.

The proof lets them know which neighbors and pets there are, who has solved, given up or challenged, which challenges still fit, and whether the puzzle is sent back. After a repair, that can give away a challenge, or what a teacher objected to (see NOTES.md). It doesn't cover mutations' replies, or how long a reply takes.

**For the book that the server sends** (src/catalog.stet), where drawing it is only tested:
- It has just the accepted puzzles, each once, numbered from 1 with no gaps. That the latest published comes first is only tested.
- Each number has its own puzzle's title, story and clues. Looking up its author's name is only tested, and its list of neighbors and pets isn't proved.
- Each number has its own puzzle's answer if the reader is a teacher, its author, or a classmate who has finished. Anyone else gets no answer.

**For publishing, and the writing screen's list of used answers** (src/privacy.stet), a pupil gets the same reply or refusal, whatever anyone else has published.

**For the functions that decide,** the rules below hold once a request reaches them. The server first refuses the wrong person, an out-of-date screen, a repeated answer or attempt, a bad title, story or note, and one puzzle or attempt too many. That it passes every other request on, as it was entered, is only tested.
- Correcting a name changes no other name, and nobody's role, address, password or sign-in.
- A clue is marked as fitting just when it's true of the street. That its sentence says the same is only tested.
- An answer counts as used just when one of the pupil's own puzzles has it.
- Any 1 to 15 different clues of the club's kinds are taken if they're true of the answer. That goes for a new puzzle, and for repairing one that has under 100 revisions and is neither accepted nor withdrawn.
- Unless a puzzle is withdrawn, a classmate who is still trying can give up, and any street of its neighbors and pets gets a mark.
- A classmate who has finished still gets a mark for any such street, except the answer, and the challenges that still fit and that only others have found. Those are refused. Any such street that breaks a clue is marked as a miss, whoever entered it before.
- A send-back with a street stands just while that street fits the clues.
- One with no street stands until it's canceled, but just while the title, story and clues are those that were sent back. The order of clues doesn't matter, and the title and story are compared with their spacing tidied, unless it was saved before that rule. That tidying drops just the spacing described above is only tested.
- Unless a puzzle is withdrawn, its status is "sent back" just while a send-back stands.
- A puzzle that isn't withdrawn can be sent back up to 20 times, with no street or with any second solution. That adds no challenge, and changes no attempt's mark. A send-back with no street can be canceled once, which changes no other.
- A puzzle can be accepted just when it's solved, no challenge fits, no send-back stands, and it's neither accepted nor withdrawn. Its status is "ready" just then, and "accepted" just while it's accepted.

## What's only tested
- That the server takes each fair request, and then shows each person the right status, revisions, answer, attempts, send-backs and entry in the book. It's compared with a plain model, in src/helpers/model.tests.
- That no mutation's reply gives a secret away, and that classmates can't see a withdrawn puzzle, an email address or, until they finish, who gave up. The tests play a scene with two different secrets and compare every reply, for new, repaired, solved, accepted, sent back and withdrawn puzzles.
- That the page shows the next pupil at a shared computer no draft or answer from the last one, and no teacher's unsent note. Drafts do stay in the browser's storage (see NOTES.md).
- That copies, send-backs and accepted puzzles which an earlier release saved still work, and that the writing screen warns of a used answer.
- That unfinished work lasts through a reload, Back or a closed tab, and that a street can be filled in by keyboard.
- That visitors and disabled members get nothing of the club, and who may manage accounts and roles.
- That a corrected name shows wherever the old one did.
- The board's totals, and the teacher's count and list of solutions.
- That reading the book leaves the totals and attempts as they were. It's a query, so the compiler lets it save nothing.
- That on paper the book has nothing of who printed it, the answers start a new page and no entry is split. test/print.mjs checks that in Chromium alone, on A4, A5 and Letter.
- Races between two or three people, screens that are out of date, lost replies and crashes.
- All that the page shows.

## The page's parts
It uses Stet's look, data_table, tabs, dialog, toasts, menus, relative_time, avatar and icons. It leaves these:
- extra/sortable, since a street starts empty and moving someone swaps two houses, where a sortable list would shift the rest. The order of clues means nothing.
- dialog, for the send-back form, since the teacher has to be able to read the puzzle while writing, and again if it changes.
- extra/diff_view, since clues are only added or removed whole, and it compares words and lines.

## Putting it online
Stet's pages are experimental, and `stet doc KNOWN.pages` lists their known bugs.

For a hosting service, run `stet release --verify --target x86_64-linux-gnu` and then `stet deploy docker`, which adds a Dockerfile and out/backup. Ship everything in out/, and give it these settings. `stet doc DEPLOY BACKUPS` has the rest.
- HOST=0.0.0.0 serves other machines, and PORT is 8080 by default. HOSTS lists the names that people call it by, separated by commas, such as notes.example.com or a router's nas.lan or nas.fritz.box. The server refuses any other, apart from an address or a local name such as localhost.
- STET_BEHIND_PROXY=https says that a proxy in front of it handles TLS. With no proxy, as on a local network, set it to `none`. Passwords and cookies then travel unencrypted.
- DATA is the folder that it saves in, which has to be on a disk that lasts. After the first start, set DATA_THERE=1, so that it won't start empty if that disk is missing. Back it up with `out/backup --from FOLDER --to NEW_FOLDER`, and never with cp.
- ADMIN_EMAIL and ADMIN_PASSWORD add a lead teacher. Use an address that's yours, since its mail can reset the password. If no lead teacher can sign in, a new address adds another.
- SMTP is the mail relay's HOST:PORT, and SMTP_LOGIN is user:password@HOST if it needs a login. MAIL_FROM is the sender's address, and SITE_URL is where a mail's links lead.
