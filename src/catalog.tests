import server/scenarios { TestClient, anonymous }
import ./board
import ./helpers/accounts { invited, joined, signed_in }
import ./helpers/puzzles { answer, loose, rival, tight, worded, wrong }
import ./helpers/requests {
  accept_puzzle, published, repair_clues, send_back_puzzle, sheet_for, tried, withdraw_puzzle,
}
import ./main { play }
import ./people
import ./testing

test "a classmate sees only their own attempts until they solve it or give up" with scenarios {
  play(() => {
    (ann, bo, cy) = (joined("Ann"), joined("Bo"), joined("Cy"))
    (id, other_ids) = (published(ann), [published(ann, solution: rival()), published(bo)])
    _ = (tried(bo, id, wrong()), tried(cy, id, rival()), tried(bo, id, rival()))
    _ = tried(bo, id, answer())

    locked = sheet_for(cy, id)
    expect locked.answer is none and locked.finishes.is_empty()
    expect locked.attempts.map(it => it.tester) == ["Cy"]
    expect locked.challenges.map(it => it.tester) == ["Cy"]

    if each(true, false) {
      _ = tried(cy, id, answer())
    } else {
      cy.send(Server.testing.give_up(id))
    }

    for other_id in other_ids { expect sheet_for(cy, other_id).answer is none }
    for insider in [cy, ann, signed_in("admin")] {
      whole = sheet_for(insider, id)
      expect whole.answer == answer() and whole.challenges.size == 2
      expect whole.attempts[..4].map(it => it.tester) == ["Bo", "Cy", "Bo", "Bo"]
    }
  })
}

fn answers_for(person: TestClient) -> List<(Int, Text, Street?)> {
  person.send(Server.catalog.book()).map(it => (it.number, it.summary.author, it.answer))
}

test "the book has an answer just for those who may see it on the puzzle's sheet" with scenarios {
  play(() => {
    (ann, bo, cy, (tess, tess_id)) =
      (joined("Ann"), joined("Bo"), joined("Cy"), invited("Tess", :teacher))
    (anns, _, bos) = (published(ann), published(cy), published(bo, solution: rival()))
    _ = (tried(bo, anns, answer()), tried(cy, bos, rival()), tried(cy, anns, wrong()))
    for id in [bos, anns] { accept_puzzle(tess, id, worded(loose)) }

    whole: List<(Int, Text, Street?)> = [(1, "Bo", rival()), (2, "Ann", answer())]
    expect answers_for(tess) == whole and answers_for(bo) == whole
    expect answers_for(ann) == [(1, "Bo", none), (2, "Ann", answer())]
    expect answers_for(cy) == [(1, "Bo", rival()), (2, "Ann", none)]
    expect answers_for(anonymous()) fails e and e.kind is :signed_out

    cy.send(Server.testing.give_up(anns))
    expect answers_for(cy) == whole
    signed_in("admin").send(Server.people.set_role(tess_id, :pupil))
    expect answers_for(tess) == [(1, "Bo", none), (2, "Ann", none)]
  })
}

test "a puzzle's status follows what happens to it" with scenarios {
  play(() => {
    (ann, bo) = (joined("Ann"), joined("Bo"))
    id = published(ann)
    expect sheet_for(bo, id).summary.status == :testing
    _ = tried(bo, id, answer())
    expect sheet_for(bo, id).summary.status == :ready
    accept_puzzle(signed_in("admin"), id, worded(loose))
    expect sheet_for(bo, id).summary.status == :accepted
    _ = tried(bo, id, rival())
    expect sheet_for(bo, id).summary.status == :challenged
    repair_clues(ann, id, loose, tight)
    expect sheet_for(bo, id).summary.status == :ready
  })
}

test "only its author and the teachers see the attempts at a withdrawn puzzle" with scenarios {
  play(() => {
    (ann, bo, cy) = (joined("Ann"), joined("Bo"), joined("Cy"))
    id = published(ann)
    _ = (tried(bo, id, rival()), tried(cy, id, answer()))
    withdraw_puzzle(ann, id)
    expect sheet_for(cy, id) fails e and e.kind is :not_found
    for insider in [ann, signed_in("admin")] {
      expect sheet_for(insider, id).attempts.map(it => it.tester) == ["Bo", "Cy"]
    }
  })
}

test "classmates don't see a withdrawn puzzle, and strangers see none" with scenarios {
  play(() => {
    (ann, bo) = (joined("Ann"), joined("Bo"))
    id = published(ann)
    expect sheet_for(anonymous(), id) fails e and e.kind is :signed_out
    expect anonymous().send(Server.catalog.list()) fails e and e.kind is :signed_out
    withdraw_puzzle(ann, id)
    expect sheet_for(bo, id) fails e and e.kind is :not_found
    expect bo.send(Server.catalog.list()).is_empty()
    expect sheet_for(ann, id).allowed.is_empty()
  })
}

test "classmates see only a send-back's status, and its street is still theirs to find"
    with scenarios {
  play(() => {
    (ann, bo, cy) = (joined("Ann"), joined("Bo"), joined("Cy"))
    (id, (tess, tess_id), admin) = (published(ann), invited("Tess", :teacher), signed_in("admin"))
    _ = tried(bo, id, answer())
    send_back_puzzle(tess, id, worded(loose), street: rival(), note: "Ben has the dog, but say so")
    for insider in [ann, tess, admin] {
      expect sheet_for(insider, id).send_backs.map(it => (it.teacher, it.note, it.objection))
        == [("Tess", "Ben has the dog, but say so", :street(rival()))]
    }

    expect sheet_for(bo, id).summary.challenge_count == 0
    expect tried(bo, id, rival()) == :challenged
    expect bo.send(Server.board.totals()).map(it => (it.name, it.challenged)).sorted()
      == [("Ann", 0), ("Bo", 1)]

    admin.send(Server.people.set_role(tess_id, :pupil))
    for classmate in [bo, cy, tess] {
      shown = sheet_for(classmate, id)
      expect shown.send_backs.is_empty() and shown.solutions is none
      expect shown.summary.status == :sent_back and shown.summary.challenge_count == 1
    }
  })
}
