// Scenes run the real main on a simulated network, disk and clock. The one here is about a crash.
import server/scenarios { kill, start }
import ./helpers/accounts { joined, signed_in }
import ./helpers/puzzles { answer, loose, rival, worded }
import ./helpers/requests { accept_puzzle, published, sheet_for, tried }
import ./testing

// Starts the server and runs a scene. Put any settings that the server needs here, as in "LIMIT=5".
pub fn play(scene: fn()) {
  settings: [Str] = [
    "ADMIN_EMAIL=admin@example.com",
    "ADMIN_PASSWORD=a-password",
    "SMTP={scenarios.mail_relay_address("smtp")}",
    "MAIL_FROM=app@example.com",
    "SITE_URL=https://app.example",
  ]

  scenarios.run(main, settings: settings, scene)
}

test "a challenge is saved once through a crash, and still blocks after a restart" with scenarios {
  set_time_limit(120s)
  play(() => {
    (id, bo, teacher) = (published(joined("Ann")), joined("Bo"), signed_in("admin"))
    _ = tried(bo, id, answer())
    same_call = bo.with_header("idempotency-key", "the-challenge")
    _ = simulate(() => same_call.post_call(Server.testing.attempt(id, 1, rival())))
    expect tried(same_call, id, rival()) == :challenged

    kill()
    start([])
    expect sheet_for(bo, id).attempts.map(it => it.outcome) == [:solved, :challenged]
    expect accept_puzzle(teacher, id, worded(loose)) fails e
      and e.message.contains("challenge still fits")
  })
}
