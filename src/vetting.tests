import server/scenarios
import ../share/streets { street }
import ./helpers/accounts { invited, joined, signed_in }
import ./helpers/clubs { solved_puzzle, SolvedPuzzle }
import ./helpers/puzzles { answer, extended, loose, rival, tight, worded }
import ./helpers/requests {
  accept_puzzle, cancel_number, published, repair_clues, send_back_puzzle, sheet_for, tried,
  withdraw_puzzle,
}
import ./main { play }
import ./people
import ./testing

test "a puzzle is accepted once it's solved and repaired, as the teacher saw it" with scenarios {
  play(() => {
    (ann, bo, (teacher, _)) = (joined("Ann"), joined("Bo"), invited("Tess", :teacher))
    id = published(ann)
    expect accept_puzzle(teacher, id, worded(loose)) fails e
      and e.message.contains("Nobody has solved")
    _ = (tried(bo, id, answer()), tried(bo, id, rival()))
    expect accept_puzzle(teacher, id, worded(loose)) fails e
      and e.message.contains("challenge still fits")

    repair_clues(ann, id, loose, tight)
    expect accept_puzzle(teacher, id, worded(loose)) fails e and e.code == "changed_elsewhere"
    expect accept_puzzle(ann, id, worded(tight)) fails e and e.kind is :forbidden
    expect accept_puzzle(bo, id, worded(tight)) fails e and e.kind is :forbidden
    accept_puzzle(teacher, id, worded(tight))
    expect repair_clues(ann, id, tight, loose) fails e and e.message.contains("has been accepted")
  })
}

test "a pupil who becomes a teacher can't accept their own puzzle" with scenarios {
  play(() => {
    (ann, ann_id) = invited("Ann")
    id = published(ann)
    _ = tried(joined("Bo"), id, answer())
    signed_in("admin").send(Server.people.set_role(ann_id, :teacher))
    expect accept_puzzle(ann, id, worded(loose)) fails e
      and e.message == "You can't accept your own puzzle."
  })
}

test "its author can withdraw a puzzle, and then nothing more happens to it" with scenarios {
  play(() => {
    (ann, bo, cy) = (joined("Ann"), joined("Bo"), joined("Cy"))
    id = published(ann)
    _ = tried(bo, id, answer())
    expect withdraw_puzzle(bo, id) fails e and e.kind is :forbidden
    withdraw_puzzle(ann, id)

    gone = "This puzzle has been withdrawn."
    expect tried(cy, id, rival()) fails e and e.message == gone
    expect tried(cy, id, rival(), revision: 2) fails e and e.message == gone
    expect tried(bo, id, answer()) fails e and e.message == gone
    expect cy.send(Server.testing.give_up(id)) fails e and e.message == gone
    expect repair_clues(ann, id, loose, tight) fails e and e.message == gone
    expect accept_puzzle(signed_in("admin"), id, worded(loose)) fails e and e.message == gone
  })
}

test "only a teacher can withdraw an accepted puzzle" with scenarios {
  play(() => {
    (ann, teacher) = (joined("Ann"), signed_in("admin"))
    id = published(ann)
    _ = tried(joined("Bo"), id, answer())
    accept_puzzle(teacher, id, worded(loose))
    expect withdraw_puzzle(ann, id) fails e and e.kind is :forbidden
    withdraw_puzzle(teacher, id)
  })
}

test "a send-back reopens a puzzle, which can't be accepted until it's answered" with scenarios {
  attached = each<Street?>(none, rival())
  play(() => {
    SolvedPuzzle { id, ann, bo, tess } = solved_puzzle()
    accept_puzzle(tess, id, worded(loose))
    send_back_puzzle(tess, id, worded(loose), street: attached)
    expect sheet_for(bo, id).summary.status == :sent_back
    expect accept_puzzle(tess, id, worded(loose)) fails e
      and e.message.contains("send-back still stands")

    repair_clues(ann, id, loose, tight)
    expect sheet_for(bo, id).summary.status == :ready
    expect send_back_puzzle(tess, id, worded(loose)) fails e and e.code == "changed_elsewhere"
    accept_puzzle(tess, id, worded(tight))
  })
}

test "a pupil can't send a puzzle back, and nor can its author as a teacher" with scenarios {
  play(() => {
    ((ann, ann_id), bo) = (invited("Ann"), joined("Bo"))
    id = published(ann)
    for pupil in [ann, bo] {
      expect send_back_puzzle(pupil, id, worded(loose)) fails e and e.kind is :forbidden
    }

    signed_in("admin").send(Server.people.set_role(ann_id, :teacher))
    expect send_back_puzzle(ann, id, worded(loose)) fails e
      and e.message == "You can't send back your own puzzle."
    expect sheet_for(ann, id).summary.status == :testing
  })
}

test "a street that isn't a second solution is refused, with the reason" with scenarios {
  play(() => {
    SolvedPuzzle { id, tess, .. } = solved_puzzle()
    wrong_cast = "Use each of this puzzle's neighbors and pets once."
    cases: List<(Street, Str)> = [
      (answer(), "That street is the author's answer."),
      (street("ada fish, ben dog, cleo cat"), "That street breaks a clue."),
      (extended(rival(), 1), wrong_cast),
      (street("ben rat, ada fish, cleo dog"), wrong_cast),
    ]
    for (attached, reason) in cases {
      expect send_back_puzzle(tess, id, worded(loose), street: attached) fails e
        and e.message == reason
    }

    expect sheet_for(tess, id).summary.status == :ready
  })
}

test "a note has up to 400 characters, and isn't blank" with scenarios {
  play(() => {
    SolvedPuzzle { id, tess, .. } = solved_puzzle()

    // Such a note isn't a Note, so it goes straight into the request.
    body = tess.new_call(Server.vetting.send_back(id, Seen.of(worded(loose)), none, "NOTE")).body
    for (i, note) in [(0, ""), (1, "   "), (2, "é".repeat(401))] {
      reply = tess.with_header("idempotency-key", "note-{i}")
        .post("/_calls/vetting/send_back", body.replace("NOTE", note))
      expect reply.status() == 400 and reply.body.contains("Enter a note of up to 400 characters.")
    }

    expect sheet_for(tess, id).summary.status == :ready
    send_back_puzzle(tess, id, worded(loose), note: Note("é".repeat(400)))
    expect sheet_for(tess, id).summary.status == :sent_back
  })
}

test "any teacher can cancel a send-back with no street, once and for good" with scenarios {
  is_answered = each(false, true)
  play(() => {
    SolvedPuzzle { id, ann, bo, tess } = solved_puzzle()
    accept_puzzle(tess, id, worded(loose))
    send_back_puzzle(tess, id, worded(loose))
    if is_answered { repair_clues(ann, id, loose, tight) }
    cancel_number(signed_in("admin"), id, 1)
    expect cancel_number(tess, id, 1) fails e and e.message == "That has already been canceled."
    if is_answered { repair_clues(ann, id, tight, loose) }
    expect sheet_for(bo, id).summary.status == :ready
  })
}

test "a send-back can't be canceled if it has a street, or by a pupil or the author"
    with scenarios {
  play(() => {
    ((ann, ann_id), bo, admin) = (invited("Ann"), joined("Bo"), signed_in("admin"))
    id = published(ann)
    send_back_puzzle(admin, id, worded(loose), street: rival())
    send_back_puzzle(admin, id, worded(loose))
    expect cancel_number(admin, id, 1) fails e
      and e.message == "A send-back with a street can't be canceled."
    for number in [Int.min_value(), 0, 3] {
      expect cancel_number(admin, id, number) fails e and e.message == "There's no such send-back."
    }

    for pupil in [ann, bo] {
      expect cancel_number(pupil, id, 2) fails e and e.kind is :forbidden
    }

    admin.send(Server.people.set_role(ann_id, :teacher))
    expect cancel_number(ann, id, 2) fails e
      and e.message == "You can't cancel a send-back of your own puzzle."

    cancel_number(admin, id, 2)
    expect sheet_for(bo, id).summary.status == :sent_back
  })
}
