# Puzzle Club

A school club's workshop for small logic puzzles about who lives in which house with which pet. Pupils write puzzles, and classmates solve them, or challenge them by finding a second solution. Authors repair their clues, and a teacher accepts the sound ones into a book that can be printed. NOTES.md has the rules.

    ADMIN_EMAIL=you@example.com ADMIN_PASSWORD=a-long-password stet run --watch

Open http://127.0.0.1:8081 and sign in with those, as the lead teacher. Invite pupils under People, since nobody can join by themselves. `stet run` prints each invitation's link. Lead teachers give roles, and can demote or disable each other. `--watch` and the tests need Node 22.15 or later.

    stet prove             # proves the claims
    stet test --scripts    # runs the tests, and opens the built page in Chromium
    stet accept            # records the saved types, after they change

Start reading at share/clues.stet and src/puzzle.stet. src/access.stet says who may see and do what, and src/state.stet has the rules for every change. The page is in site/src/, and its tests are in src/scenes/.

## What's proved
For every mutation, taking Stet's store and sign-in on trust:
- An accepted puzzle has been solved by someone other than its author, and no challenge to any of its revisions fits its clues.
- Only a teacher accepts a puzzle, and never their own. Only its author publishes or rewords one.
- Authors never count as their own testers, and nobody tests in another's name.
- A saved attempt that fits every clue and isn't the answer is recorded as a challenge.
- The answer fits the clues and never changes, and no revision, attempt, challenge, solve or giving up is lost.

For the functions that decide, where passing them the right values is only tested:
- A clue is marked as fitting just when it's true of the street.
- An attempt only counts as a solve if it's the answer, from someone who hasn't already solved it or given up.
- A puzzle that's solved, that no challenge fits, and that's neither accepted nor withdrawn can always be accepted.
- Queries can only read puzzles and attempts through two functions. For a classmate who is still trying, those leave out the answer, and the streets that others have entered.

## What's only tested
- That no reply gives a secret away indirectly, as by the order of the pets or a refusal. The tests play each scene with two different secrets, and compare every reply.
- That an attempt uses just its puzzle's neighbors and pets, who may withdraw a puzzle, and that teachers can't write one.
- Statuses, the board's totals and the teacher's count of solutions.
- Screens that are out of date, races, lost replies, crashes and accounts.
- All that the page shows.

## The page's parts
It uses Stet's look, data_table, tabs, dialog, toasts, menus, relative_time, avatar and icons. It leaves these:
- extra/sortable, since a street starts empty and moving someone swaps two houses, where a sortable list would shift the rest. The order of clues means nothing.
- extra/diff_view, since clues are only added or removed whole, and it compares words and lines.

## Putting it online
Stet's pages are experimental, and `stet doc KNOWN.pages` lists their known bugs.

For a hosting service, run `stet release --verify --target x86_64-linux-gnu` and then `stet deploy docker`, which adds a Dockerfile and out/backup. Ship everything in out/, and give it these settings. `stet doc DEPLOY BACKUPS` has the rest.
- HOST=0.0.0.0 serves other machines, and PORT is 8080 by default. HOSTS lists the names that people call it by, separated by commas, such as notes.example.com or a router's nas.lan or nas.fritz.box. The server refuses any other, apart from an address or a local name such as localhost.
- STET_BEHIND_PROXY=https says that a proxy in front of it handles TLS. With no proxy, as on a local network, set it to `none`. Passwords and cookies then travel unencrypted.
- DATA is the folder that it saves in, which has to be on a disk that lasts. After the first start, set DATA_THERE=1, so that it won't start empty if that disk is missing. Back it up with `out/backup --from FOLDER --to NEW_FOLDER`, and never with cp.
- ADMIN_EMAIL and ADMIN_PASSWORD add a lead teacher. Use an address that's yours, since its mail can reset the password. If no lead teacher can sign in, a new address adds another.
- SMTP is the mail relay's HOST:PORT, and SMTP_LOGIN is user:password@HOST if it needs a login. MAIL_FROM is the sender's address, and SITE_URL is where a mail's links lead.
