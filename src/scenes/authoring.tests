import calls { Edit }
import test_tabs { css }
import server/scenarios { becomes_true, wait }
import ../../share/clues { clue }
import ../../share/streets { street }
import ../../share/wording { Wording }
import ../catalog
import ../helpers/accounts { joined, signed_in }
import ../helpers/clubs { solved_puzzle, SolvedPuzzle }
import ../helpers/model { everyone, new_puzzle, Opening }
import ../helpers/puzzles { answer, loose, rival, tight, worded, wrong }
import ../helpers/requests { accept_puzzle, published, tried, withdraw_puzzle }
import ../helpers/screens { add_clue, compose, drawn, fill_in, status, write_puzzle }
import ../main { play }
import ../writing

test "a pupil's draft lasts through a reload, and is published once though the reply is lost"
    with scenarios, test_tabs {
  play(() => {
    ann = joined("Ann")
    tab = ann.open_tab("/")
    tab.click("Write a puzzle")
    write_puzzle(tab)
    wait(2s)
    tab.reload()
    tab.set_network(:lost_reply(1))
    tab.click("Publish for testing")
    wait(45s)
    expect drawn(tab, ".answer") == ["red Ben dog", "yellow Ada fish", "green Cleo cat"]
    expect ann.send(Server.catalog.list()).map(it => it.wording) == [worded(loose)]
    tab.visit("/write")
    expect tab.value("Title") == ""
  })
}

test "an author is stopped from giving a false clue, or making one false"
    with scenarios, test_tabs {
  play(() => {
    tab = joined("Ann").open_tab("/write")
    write_puzzle(tab)
    expect tab.is_disabled("Add clue") and tab.is_visible("You have that clue.")
    compose(tab, "ben owns cat")
    expect tab.is_disabled("Add clue") and tab.is_visible("That isn't true of your answer.")

    fill_in(tab, wrong())
    expect tab.texts(css(".clues li:has(.badge) span")) == ["Ada owns the fish.", "No longer true"]
    tab.click("Publish for testing")
    expect tab.is_visible("“Ada owns the fish.” isn't true of your answer.")
    tab.click("Remove clue 2")
    tab.click("Publish for testing")
    expect tab.is_visible("By Ann · Revision 1")
  })
}

test "a title has up to 60 characters, and a story up to 400" with scenarios, test_tabs {
  play(() => {
    ann = joined("Ann")
    tab = ann.open_tab("/write")
    write_puzzle(tab)
    tab.type("Title", "t".repeat(61))
    tab.click("Publish for testing")
    expect tab.is_visible("Enter a title of up to 60 characters.")

    tab.type("Title", "t".repeat(60))
    tab.type("Story (optional)", "s".repeat(401))
    tab.click("Publish for testing")
    expect tab.is_visible("Keep the story to 400 characters.")
    expect ann.send(Server.catalog.list()).is_empty()

    tab.type("Story (optional)", "s".repeat(400))
    tab.click("Publish for testing")
    expect ann.send(Server.catalog.list()).map(it => it.wording)
      == [Wording { ..worded(loose, title: "t".repeat(60)), story: "s".repeat(400) }]
  })
}

test "the composer doesn't call a clue false until the author has made a choice"
    with scenarios, test_tabs {
  (select, choice) = each<(Str, Str)>(
    ("Who or what", "Ben"),
    ("Kind of clue", "lives_in"),
    ("Of whom or what", "the dog"),
  )
  play(() => {
    bo = joined("Bo")
    tab = bo.open_tab("/write")
    fill_in(tab, answer())
    for composer in [tab, bo.open_tab("/puzzles/{published(bo)}/repair")] {
      // It opens on "Ada owns the cat".
      expect composer.texts(css(".composer small")) == ["Choose a clue to add."]
      expect composer.is_disabled("Add clue")
      composer.type(select, choice)
      expect composer.texts(css(".composer small")) == ["That isn't true of your answer."]
    }
  })
}

test "a bigger street has to be filled in, which Shuffle does" with scenarios, test_tabs {
  play(() => {
    tab = joined("Ann").open_tab("/write")
    write_puzzle(tab)
    tab.click("5 houses")
    expect tab.value("Neighbor in the red house") == "ben"
    tab.click("Publish for testing")
    expect tab.is_visible("Put a neighbor and a pet in every house first.")
    tab.click("Shuffle")
    expect tab.value("Pet in the purple house") != "" and tab.is_visible("Add clue")
  })
}

test "a repair is retested against every challenge before it's saved" with scenarios, test_tabs {
  play(() => {
    (ann, bo) = (joined("Ann"), joined("Bo"))
    id = ann.send(Server.writing.publish(worded(["ada owns fish"]), answer()))
    _ = (tried(bo, id, rival()), tried(bo, id, street("ada fish, ben dog, cleo cat")))
    tab = ann.open_tab("/puzzles/{id}")
    tab.click("Repair clues")
    expect tab.is_visible("Challenges ruled out: 0 of 2")
    add_clue(tab, "ben owns dog")
    expect tab.texts(css(".challenge .badge")) == ["Still fits", "Ruled out"]
    tab.click("Save changes")
    expect tab.is_visible("By Ann · Revision 2") and tab.is_visible("Challenged")

    tab.click("Repair clues")
    add_clue(tab, "fish next_door red")
    expect tab.is_visible("Challenges ruled out: 2 of 2")
    tab.click("Save changes")
    expect tab.is_visible("By Ann · Revision 3") and tab.is_visible("Needs testers")

    expect not bo.open_tab("/puzzles/{id}").is_visible("Repair clues")
    expect bo.open_tab("/puzzles/{id}/repair").is_visible("Only its author can change a puzzle.")
  })
}

test "reordering the clues makes a revision, in which none is new or removed"
    with scenarios, test_tabs {
  play(() => {
    SolvedPuzzle { id, ann, tess, .. } = solved_puzzle(clues: tight)
    tab = ann.open_tab("/puzzles/{id}/repair")
    tab.click("Remove clue 1")
    add_clue(tab, tight[0])
    tab.click("Save changes")
    expect tab.is_visible("By Ann · Revision 2") and status(tab) == "Ready to accept"

    tab.click("Revisions (2)")
    expect tab.count(css(".revision li")) == 8 and tab.count(css(".revision :is(.badge, del)")) == 0
    expect tess.open_tab("/puzzles/{id}").texts(css(".advice")) == [
      "For teachers only: these clues have 1 solution. Only an earlier revision has been solved.",
    ]
  })
}

test "an author is told if a teacher withdraws the puzzle that they're repairing"
    with scenarios, test_tabs {
  play(() => {
    ann = joined("Ann")
    id = published(ann)
    tab = ann.open_tab("/puzzles/{id}/repair")
    withdraw_puzzle(signed_in("admin"), id)
    expect becomes_true(15s, () => tab.is_visible("This puzzle has been withdrawn."))
  })
}

test "the repair screen has a form if the server would save it, and otherwise the server's reason"
    with scenarios, test_tabs {
  set_time_limit(120s)
  opening = Opening.all[each(0..Opening.all.size)]
  play(() => {
    clients = everyone()
    _ = new_puzzle(clients, opening)
    for client in clients {
      for puzzle in client.send(Server.catalog.list()) {
        tab = client.open_tab("/puzzles/{puzzle.id}/repair")
        unchanged = Edit.of(puzzle.wording, puzzle.wording)
        _ = client.send(Server.writing.repair(puzzle.id, unchanged)) catch refusal {
          expect tab.is_visible(refusal.message) and not tab.is_visible("Save changes")
          continue
        }

        expect tab.is_visible("Save changes")
      }
    }
  })
}

test "a repair that an acceptance interrupts is back if a challenge reopens the puzzle"
    with scenarios, test_tabs {
  play(() => {
    (ann, bo) = (joined("Ann"), joined("Bo"))
    id = published(ann)
    tab = ann.open_tab("/puzzles/{id}/repair")
    add_clue(tab, "ben owns dog")
    _ = tried(bo, id, answer())
    accept_puzzle(signed_in("admin"), id, worded(loose))
    expect becomes_true(15s, () => not tab.is_visible("Save changes"))
    _ = tried(bo, id, rival())
    expect becomes_true(15s, () => tab.is_visible("Challenges ruled out: 1 of 1"))
  })
}
