import server/scenarios { anonymous }
import ./helpers/accounts { joined, signed_in }
import ./helpers/puzzles { answer, loose, rival, tight, worded }
import ./helpers/requests { published, repair_clues, tried }
import ./main { play }

test "clues that can't be published are refused, with the reason" with scenarios {
  play(() => {
    ann = joined("Ann")
    cases: List<(List<Str>, Str)> = [
      ([], "Add at least one clue."),
      (["ada owns fish", "ben owns cat"], "“Ben owns the cat.” isn't true of your answer."),
      (["gus does_not_own cat"], "“Gus doesn't own the cat.” isn't true of your answer."),
      (["dog owns ben"], "“The dog owns Ben.” isn't one of the club's kinds of clue."),
      (["ada owns fish", "ada owns fish"], "“Ada owns the fish.” is there twice."),
      (List.filled(16, "ada owns fish"), "A puzzle can have up to 15 clues."),
    ]
    for (clues, reason) in cases {
      expect ann.send(Server.writing.publish(worded(clues), answer())) fails e
        and e.message == reason
    }
  })
}

test "only a pupil can publish" with scenarios {
  play(() => {
    _ = published(joined("Ann"))
    expect published(signed_in("admin")) fails e and e.message == "Only pupils write puzzles."
    expect published(anonymous()) fails e and e.kind is :signed_out
  })
}

test "only its author can repair a puzzle, and only with true clues" with scenarios {
  play(() => {
    ann = joined("Ann")
    id = published(ann)
    for other in [joined("Bo"), signed_in("admin")] {
      expect repair_clues(other, id, loose, tight) fails e and e.kind is :forbidden
    }

    expect repair_clues(ann, id, loose, ["ben owns cat"]) fails e
      and e.message.contains("isn't true")
  })
}

test "a repair or an attempt from a screen that's out of date is refused" with scenarios {
  play(() => {
    (ann, bo) = (joined("Ann"), joined("Bo"))
    id = published(ann)
    repair_clues(ann, id, loose, tight)
    expect repair_clues(ann, id, loose, ["ada owns fish"]) fails e and e.code == "changed_elsewhere"
    expect tried(bo, id, rival()) fails e and e.message.contains("just changed the clues")
    expect tried(bo, id, rival(), revision: 2) == :missed
  })
}
