// Scenes run the real main on a simulated network, disk and clock. The ones here are about races
// and crashes.
import calls { Edit, Seen }
import sim { Seed }
import tasks
import server/scenarios { kill, start }
import ./catalog
import ./helpers/accounts { joined, signed_in }
import ./helpers/clubs { solved_puzzle, SolvedPuzzle }
import ./helpers/puzzles { answer, loose, rival, tight, worded }
import ./helpers/requests { accept_puzzle, published, sheet_for, tried }
import ./testing
import ./vetting
import ./writing

// Starts the server and runs a scene. Put any settings that the server needs here, as in "LIMIT=5".
pub fn play(scene: fn()) {
  settings: [Str] = [
    "ADMIN_EMAIL=admin@example.com",
    "ADMIN_PASSWORD=a-password",
    "SMTP={scenarios.mail_relay_address("smtp")}",
    "MAIL_FROM=app@example.com",
    "SITE_URL=https://app.example",
  ]

  scenarios.run(main, settings: settings, scene)
}

// A scene is long, so `simulate` alone tries about ten orders. With a seed, it tries about 200.
test "if a challenge races the teacher's acceptance, the puzzle ends up challenged" (_seed: Seed)
    with scenarios {
  set_time_limit(120s)
  play(() => {
    (id, cy, teacher) = (published(joined("Ann")), joined("Cy"), signed_in("admin"))
    _ = tried(joined("Bo"), id, answer())
    replies = simulate(only: [], () => tasks.map_index(2, i => {
      if i == 0 { return cy.post_call(Server.testing.attempt(id, 1, rival())) }
      teacher.post_call(Server.vetting.accept(id, Seen.of(worded(loose))))
    }))

    expect replies.map(it => it.status()) is [200, 200] | [200, 400]
    expect sheet_for(teacher, id).summary.status == :challenged
  })
}

test "if a repair races the teacher's acceptance, just one goes through" (_seed: Seed)
    with scenarios {
  set_time_limit(120s)
  play(() => {
    (ann, teacher) = (joined("Ann"), signed_in("admin"))
    id = published(ann)
    _ = tried(joined("Bo"), id, answer())
    replies = simulate(only: [], () => tasks.map_index(2, i => {
      if i == 0 {
        return teacher.post_call(Server.vetting.accept(id, Seen.of(worded(loose))))
      }

      ann.post_call(Server.writing.repair(id, Edit.of(worded(loose), worded(tight))))
    }))

    puzzle = sheet_for(teacher, id).summary
    expect (puzzle.status, puzzle.revision) is (:accepted, 1) | (:ready, 2)
    expect replies.map(it => it.status())
      == if puzzle.revision == 1 { [200, 400] } else { [400, 200] }
  })
}

test "if a send-back races another teacher's acceptance, the puzzle ends up sent back" (_seed: Seed)
    with scenarios {
  set_time_limit(120s)
  play(() => {
    SolvedPuzzle { id, ann, tess, .. } = solved_puzzle()
    (other, seen) = (signed_in("admin"), Seen.of(worded(loose)))
    replies = simulate(only: [], () => tasks.map_index(2, i => {
      if i == 0 {
        return tess.post_call(Server.vetting.send_back(id, seen, none, "Look again"))
      }

      other.post_call(Server.vetting.accept(id, seen))
    }))

    expect replies.map(it => it.status()) is [200, 200] | [200, 400]
    expect ann.send(Server.catalog.list()).map(it => it.status) == [:sent_back]
  })
}

test "a challenge is saved once through a crash, and still blocks after a restart" with scenarios {
  set_time_limit(120s)
  play(() => {
    (id, bo, teacher) = (published(joined("Ann")), joined("Bo"), signed_in("admin"))
    _ = tried(bo, id, answer())
    same_call = bo.with_header("idempotency-key", "the-challenge")
    _ = simulate(() => same_call.post_call(Server.testing.attempt(id, 1, rival())))
    expect tried(same_call, id, rival()) == :challenged

    kill()
    start([])
    expect sheet_for(bo, id).attempts.map(it => it.outcome) == [:solved, :challenged]
    expect accept_puzzle(teacher, id, worded(loose)) fails e
      and e.message.contains("challenge still fits")
  })
}
