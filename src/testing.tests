import server/scenarios { anonymous }
import ./helpers/accounts { invited, joined, signed_in }
import ./helpers/puzzles { answer, loose, rival, tight, wrong }
import ./helpers/requests { published, repair_clues, sheet_for, tried }
import ./main { play }
import ./people

test "a classmate misses, challenges and solves, but can't repeat an attempt" with scenarios {
  play(() => {
    (id, bo) = (published(joined("Ann")), joined("Bo"))
    expect tried(bo, id, wrong()) == :missed
    expect tried(bo, id, rival()) == :challenged
    expect tried(bo, id, rival()) fails e and e.message.contains("already tried")
    expect tried(joined("Cy"), id, rival()) == :challenged
    expect tried(bo, id, answer()) == :solved
    expect bo.send(Server.testing.give_up(id)) fails e and e.message.contains("already seen")
  })
}

test "authors, teachers and strangers can't test" with scenarios {
  play(() => {
    ann = joined("Ann")
    id = published(ann)
    expect tried(ann, "no-such-id", answer()) fails e and e.kind is :not_found
    expect tried(anonymous(), id, answer()) fails e and e.kind is :signed_out
    for insider in [ann, signed_in("admin")] {
      expect tried(insider, id, answer()) fails e and e.kind is :forbidden
      expect insider.send(Server.testing.give_up(id)) fails e and e.kind is :forbidden
    }
  })
}

test "what someone may see and do goes by their present role" with scenarios {
  play(() => {
    (id, (bo, bo_id), admin) = (published(joined("Ann")), invited("Bo"), signed_in("admin"))
    admin.send(Server.people.set_role(bo_id, :teacher))
    expect sheet_for(bo, id).answer == answer() and bo.send(Server.people.list()).size == 3
    expect tried(bo, id, answer()) fails e and e.kind is :forbidden

    admin.send(Server.people.set_role(bo_id, :pupil))
    expect sheet_for(bo, id).answer is none
    expect tried(bo, id, answer()) == :solved
  })
}

test "a solver can retry their own challenge, though a classmate has found it too" with scenarios {
  play(() => {
    (ann, bo) = (joined("Ann"), joined("Bo"))
    id = published(ann)
    _ = (tried(bo, id, rival()), tried(joined("Cy"), id, rival()), tried(bo, id, answer()))
    repair_clues(ann, id, loose, tight)
    expect tried(bo, id, rival(), revision: 2) == :missed
    repair_clues(ann, id, tight, loose)
    expect tried(bo, id, rival(), revision: 3) == :challenged
    expect sheet_for(bo, id).challenges.map(it => it.tester) == ["Bo", "Cy"]
  })
}
