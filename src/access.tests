import calls { Edit, Seen }
import server/access_test { Customer }
import server/backend
import server/scenarios { TestClient, anonymous }
import server/two_worlds
import ../share/streets { street, Street }
import ./catalog
import ./helpers/accounts { invited, joined, signed_in }
import ./helpers/puzzles { answer, extended, loose, rival, tight, vague, worded, wrong }
import ./helpers/requests {
  accept_puzzle, cancel_number, published, repair_clues, send_back_puzzle, sheet_for, tried,
  withdraw_puzzle,
}
import ./main { play }
import ./people
import ./puzzle { anns_puzzle }
import ./state { untested }
import ./testing
import ./vetting
import ./writing

// This fails if a user can see or change what's another's, or use what's only for staff. It finds
// each export by itself.
test "each route keeps users apart" with scenarios {
  set_time_limit(5m)
  access_test.run(play, set_up_users, [
    :shared("/_calls/account/join"),
    :shared("/_calls/reset/*"),

    // The whole club reads and tests each other's puzzles.
    :shared_reply("/_calls/board/*"),
    :shared_reply("/_calls/catalog/*"),
    :shared_input("/_calls/catalog/sheet", "id"),
    :shared("/_calls/testing/*"),
  ])
}

// The test above lets a shared route send anything. The next ones play a scene twice, changing
// only a secret, and fail if any route then sends an outsider something different.
test "only teachers can tell what a member's email address is" with scenarios {
  set_time_limit(5m)
  two_worlds.run(play, worlds => {
    (admin, (bo, _)) = (signed_in("admin"), invited("bo"))
    _ = published(bo)
    _ = worlds.secretly_either(
      owner: admin,
      outsiders: [bo, anonymous()],
      () => admin.post_call(Server.people.invite("Ann", "ann@example.com", :pupil)),
      () => admin.post_call(Server.people.invite("Ann", "amy@example.com", :pupil)),
    )
    pry(bo, published(joined("cy")), loose)
  })
}

test "a classmate who is still trying can't tell which solution is the author's" with scenarios {
  set_time_limit(5m)
  two_worlds.run(play, worlds => {
    (ann, bo) = (joined("Ann"), joined("Bo"))
    _ = worlds.secretly_either(
      owner: ann,
      outsiders: [bo, anonymous()],
      () => ann.post_call(Server.writing.publish(worded(loose), answer())),
      () => ann.post_call(Server.writing.publish(worded(loose), rival())),
    )
    pry(bo, bo.send(Server.catalog.list())[0].id, loose)
  })
}

test "publishing tells a pupil nothing about a classmate's answer" with scenarios {
  set_time_limit(5m)
  two_worlds.run(play, worlds => {
    (ann, bo) = (joined("Ann"), joined("Bo"))
    _ = worlds.secretly_either(
      owner: ann,
      outsiders: [bo],
      () => ann.post_call(Server.writing.publish(worded(loose), answer())),
      () => ann.post_call(Server.writing.publish(worded(loose), rival())),
    )
    _ = published(bo)
    expect published(bo) fails _
    pry(bo, bo.send(Server.catalog.list())[1].id, loose)
  })
}

test "a classmate who is still trying can't tell what another's challenge was" with scenarios {
  set_time_limit(5m)
  two_worlds.run(play, worlds => {
    (bo, cy) = (joined("Bo"), joined("Cy"))
    id = joined("Ann").send(Server.writing.publish(worded(vague), answer()))
    _ = worlds.secretly_either(
      owner: cy,
      outsiders: [bo],
      () => cy.post_call(Server.testing.attempt(id, 1, rival())),
      () => cy.post_call(Server.testing.attempt(id, 1, street("ada fish, ben dog, cleo cat"))),
    )
    pry(bo, id, vague)
    _ = tried(bo, id, rival())
  })
}

test "a classmate who is still trying can't tell that another has missed" with scenarios {
  set_time_limit(5m)
  two_worlds.run(play, worlds => {
    (id, bo, cy) = (published(joined("Ann")), joined("Bo"), joined("Cy"))
    missing = Server.testing.attempt(id, 1, wrong())
    _ = worlds.secretly(owner: cy, outsiders: [bo], () => cy.post_call(missing))
    pry(bo, id, loose)
  })
}

// ## The same secrets, later in a puzzle's life

// Each comes after all of those before it.
type Milestone = repaired | solved | accepted | withdrawn

// Bo has written, solved and given up on other puzzles, which mustn't unlock this one. Some have
// its author, and some its answer.
fn seasoned_outsider(author: TestClient) -> TestClient {
  (bo, eve) = (joined("Bo"), joined("Eve"))
  _ = (published(bo), tried(bo, published(eve), answer()))
  bo.send(Server.testing.give_up(published(eve, solution: rival())))

  longer = extended(answer(), 1)
  _ = tried(bo, published(author, solution: longer), longer)
  bo.send(Server.testing.give_up(published(author, solution: extended(answer(), 2))))
  bo
}

// Takes a puzzle with vague clues that far. The repair still fits both `answer` and `rival`.
// Don't read its sheet here. two_worlds would have Bo repeat that once he has solved it or given
// up, which is meant to tell.
fn advance(author: TestClient, id: Str, solution: Street, last: Milestone) {
  for milestone in Milestone.all[..Int(last) + 1] {
    match milestone {
      :repaired => repair_clues(author, id, vague, loose)
      :solved => expect tried(joined("Di"), id, solution, revision: 2) == :solved
      :accepted => accept_puzzle(signed_in("admin"), id, worded(loose))
      :withdrawn => withdraw_puzzle(signed_in("admin"), id)
    }
  }
}

test "the answer stays secret at each milestone, even from a challenger" with scenarios {
  set_time_limit(5m)
  milestone = Milestone.all[each(0..Milestone.all.size)]

  // Left to itself, two_worlds has Bo copy Di's solve, which is meant to tell. He makes his other
  // attempts in the scene.
  var telling: List<Str> = ["POST /_calls/testing/attempt"]

  // So is reading the book after giving up. He gives up on an accepted puzzle in the scene instead,
  // and it leaves the book before he looks.
  if milestone == :accepted { telling.push("POST /_calls/testing/give_up") }
  gives_up = milestone == :accepted and each(false, true)
  two_worlds.run(play, except: telling, worlds => {
    ann = joined("Ann")
    bo = seasoned_outsider(ann)
    var solution = answer()
    _ = worlds.secretly_either(
      owner: ann,
      outsiders: [bo],
      () => ann.post_call(Server.writing.publish(worded(vague), answer())),
      () => {
        solution = rival()
        ann.post_call(Server.writing.publish(worded(vague), rival()))
      },
    )
    id = copy bo.send(Server.catalog.list())[0].id
    expect tried(bo, id, street("ada fish, ben dog, cleo cat")) == :challenged
    advance(ann, id, solution, milestone)
    pry(bo, id, loose)
    if gives_up {
      bo.send(Server.testing.give_up(id))
      withdraw_puzzle(signed_in("admin"), id)
    }
  })
}

test "another's challenge, miss and giving up stay secret at each milestone" with scenarios {
  set_time_limit(5m)
  milestone = Milestone.all[each(0..Milestone.all.size)]
  two_worlds.run(play, worlds => {
    (ann, cy) = (joined("Ann"), joined("Cy"))
    bo = seasoned_outsider(ann)
    id = ann.send(Server.writing.publish(worded(vague), answer()))
    _ = worlds.secretly_either(
      owner: ann,
      outsiders: [bo],
      () => {
        _ = (tried(cy, id, street("ada fish, ben dog, cleo cat")), tried(cy, id, wrong()))
        cy.post_call(Server.testing.give_up(id))
      },
      () => cy.post_call(Server.testing.attempt(id, 1, street("cleo dog, ben cat, ada fish"))),
    )
    advance(ann, id, answer(), milestone)
    pry(bo, id, loose)
  })
}

test "classmates can't tell what a withdrawn puzzle became, even if they solved it" with scenarios {
  set_time_limit(5m)
  two_worlds.run(play, worlds => {
    (ann, bo, cy) = (joined("Ann"), joined("Bo"), joined("Cy"))
    id = published(ann)
    _ = tried(cy, id, answer())
    repairing = Server.writing.repair(id, Edit.of(worded(loose), worded(tight, title: "Fish Tale")))
    _ = worlds.secretly(owner: ann, outsiders: [bo, cy], () => ann.post_call(repairing))
    withdraw_puzzle(ann, id, seen: sheet_for(ann, id).summary.wording)
    for classmate in [bo, cy] { pry(classmate, id, loose) }
  })
}

test "classmates can't tell who sent a puzzle back, how often or why, even if they've finished"
    with scenarios {
  set_time_limit(5m)
  other_street = each<Street?>(none, street("ada fish, ben dog, cleo cat"))
  two_worlds.run(play, worlds => {
    (bo, cy, (tess, _), admin) =
      (joined("Bo"), joined("Cy"), invited("Tess", :teacher), signed_in("admin"))
    id = joined("Ann").send(Server.writing.publish(worded(vague), answer()))
    _ = tried(bo, id, answer())
    seen = Seen.of(worded(vague))
    _ = worlds.secretly_either(
      owner: tess,
      outsiders: [bo, cy, anonymous()],
      () => tess.post_call(
        Server.vetting.send_back(id, seen, rival(), "Ben has the dog, but say so")
      ),
      () => {
        send_back_puzzle(tess, id, worded(vague))
        cancel_number(tess, id, 1)
        admin.post_call(Server.vetting.send_back(id, seen, other_street, "Be kinder"))
      },
    )
    for classmate in [cy, bo] {
      pry(classmate, id, vague)
      _ = classmate.post_call(Server.testing.attempt(id, 1, rival()))
    }
  })
}

// The sheet refuses a classmate before it asks for these, but another query might not.
test "a classmate gets no attempts at a withdrawn puzzle, even if they solved it" {
  var db = untested(), puzzle = anns_puzzle()
  for (tester_id, tried_street) in [("bo", rival()), ("cy", answer())] {
    outcome = puzzle.attempt(tester_id, tried_street)
    made = Attempt { street: tried_street, revision: 1, outcome, at: Moment.epoch() }
    db.save_attempt("1", tester_id, "a", made)
  }

  db.save_puzzle("1", puzzle)
  expect testers_shown(db, "cy") == ["bo", "cy"]

  puzzle.withdraw()
  db.save_puzzle("1", puzzle)
  expect testers_shown(db, "ann") == ["bo", "cy"]
  expect testers_shown(db, "cy").is_empty() and testers_shown(db, "bo").is_empty()
}

fn testers_shown(db: State, user_id: Str) -> List<Text> {
  visible_attempts(db, backend.fake_user(user_id), "1").map(it => it.tester_id)
}

// Makes the calls that two_worlds can't make up. The repair is true of one solution only.
fn pry(classmate: TestClient, id: Str, clues: [Str]) {
  for revision in 1..=2 {
    _ = classmate.post_call(Server.testing.attempt(id, revision, wrong()))
  }

  _ = classmate.post_call(Server.writing.repair(id, Edit.of(worded(clues), worded(tight))))
  _ = classmate.post_call(Server.vetting.accept(id, Seen.of(worded(clues))))
  _ = classmate.post_call(Server.vetting.send_back(id, Seen.of(worded(clues)), rival(), "No"))
  _ = classmate.post_call(Server.vetting.cancel_send_back(id, 1))
  _ = classmate.post_call(Server.vetting.withdraw(id, Seen.of(worded(clues))))
}

// An answer can only be published once, so the first test can't make up these calls for everyone.
test "an author who has signed out or been disabled can't publish, or use their puzzle"
    with scenarios {
  play(() => {
    (ann, ann_id) = invited("Ann")
    id = published(ann)
    if each(true, false) {
      expect ann.post("/_calls/sign_out", "").status() == 204
    } else {
      signed_in("admin").send(Server.people.set_disabled(ann_id, true))
    }

    expect published(ann, solution: rival()) fails e and e.kind is :signed_out
    expect sheet_for(ann, id) fails e and e.kind is :signed_out
    expect repair_clues(ann, id, loose, tight) fails e and e.kind is :signed_out
    expect withdraw_puzzle(ann, id) fails e and e.kind is :signed_out
  })
}

// List what a lower role may use after `except`, so that a route that's added later is refused too.
const only_for_admins = """
  /_calls/people/* except /_calls/people/list /_calls/people/invite /_calls/people/withdraw
  /_calls/people/set_disabled /_calls/people/rename
  """

const only_for_members = """
  /_calls/* except /_calls/account/join /_calls/account/sign_in /_calls/reset/* /_calls/session
  /_calls/sign_out
  """

// This is called for each of two users, on one server. If the test can't make an export work, it
// prints a line to add here, and a release waits for that.
fn set_up_users(name: Str) -> Customer {
  (user, signed_out, admin) = (joined(name), joined("old-{name}"), signed_in("admin"))
  expect signed_out.post("/_calls/sign_out", "").status() == 204
  ((clerk, _), (leaver, leaver_id)) =
    (invited("clerk-{name}", :teacher), invited("left-{name}", :teacher))
  (graduate, graduate_id) = invited("graduate-{name}")
  _ = published(graduate, title: "By graduate-{name}")
  withdraw_puzzle(leaver, published(user, solution: extended(answer(), 1)))
  _ = published(user, title: "By {name}", solution: rival())
  withdraw_puzzle(user, published(user, solution: extended(answer(), 2)))
  (id, tester, quitter) = (published(user), joined("tester-{name}"), joined("quitter-{name}"))
  _ = tried(tester, id, answer())
  quitter.send(Server.testing.give_up(id))
  send_back_puzzle(clerk, id, worded(loose), street: rival())
  send_back_puzzle(clerk, id, worded(loose))
  cancel_number(clerk, id, 2)
  repair_clues(user, id, loose, tight)
  accept_puzzle(clerk, id, worded(tight))
  Customer {
    people: [user, tester, quitter],
    staff: [copy admin, copy clerk],  // They may see every user's data.
    staff_only: ["/_calls/people/*", "/_calls/vetting/* except /_calls/vetting/withdraw"],
    refused: [(signed_out, only_for_members), (clerk, only_for_admins)],

    // Don't pass a leaver's id to `set_role` above, or the test itself disables them too soon.
    leavers: [
      (leaver, admin.new_call(Server.people.set_disabled(leaver_id, true))),
      (graduate, admin.new_call(Server.people.set_disabled(graduate_id, true))),
    ],
  }
}
