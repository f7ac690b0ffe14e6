import test_tabs { BrowserTab, css }
import server/scenarios { becomes_true, wait }
import ../board
import ../helpers/accounts { joined }
import ../helpers/clubs { solved_puzzle, SolvedPuzzle }
import ../helpers/puzzles { answer, loose, rival, tight, wrong }
import ../helpers/requests { published, repair_clues, sheet_for, tried }
import ../helpers/screens { board_rows, check_answer, drawn, fill_in, status }
import ../main { play }
import ../testing

fn marks(tab: BrowserTab) -> List<Text> { tab.texts(css(".bench .clues .badge")) }

test "each attempt is marked clue by clue, and solving shows everyone's" with scenarios, test_tabs {
  play(() => {
    id = published(joined("Ann"))
    _ = tried(joined("Cy"), id, wrong())
    tab = joined("Bo").open_tab("/puzzles/{id}")
    expect tab.is_visible("Neighbors: Ada, Ben, Cleo. Pets: cat, dog, fish.")
    tab.click("Check my answer")
    expect tab.is_visible("Put a neighbor and a pet in every house first.")

    check_answer(tab, wrong())
    expect marks(tab) == ["Fits", "Broken", "Fits"]
    expect tab.is_visible("Not quite. That breaks 1 clue.")
    tab.reload()
    expect marks(tab) == ["Fits", "Broken", "Fits"]

    fill_in(tab, rival())
    expect marks(tab).is_empty()
    tab.click("Check my answer")
    expect marks(tab) == ["Fits", "Fits", "Fits"]
    expect tab.has_text(css(".bench .alert"), "A successful challenge!")
    expect tab.texts(css(".attempt h3")) == ["You", "You"] and drawn(tab, ".answer").is_empty()

    check_answer(tab, answer())
    expect tab.is_visible("Solved! That's the author's answer.") and not tab.is_visible("Give up")
    expect tab.texts(css(".attempt h3")) == ["You", "You", "You", "Cy"]
  })
}

test "marks are only shown for your own attempt at the latest clues" with scenarios, test_tabs {
  play(() => {
    (ann, bo) = (joined("Ann"), joined("Bo"))
    id = published(ann)
    _ = tried(bo, id, rival())
    bo.send(Server.testing.give_up(id))
    repair_clues(ann, id, loose, tight)
    _ = tried(joined("Cy"), id, rival(), revision: 2)

    tab = bo.open_tab("/puzzles/{id}")
    expect marks(tab).is_empty()
    tab.click("Check my answer")
    expect marks(tab) == ["Fits", "Fits", "Fits", "Broken"]
  })
}

test "a classmate's challenge is refused as a copy only while it fits, and is otherwise a miss"
    with scenarios, test_tabs {
  play(() => {
    (ann, bo) = (joined("Ann"), joined("Bo"))
    id = published(ann)
    expect tried(joined("Cy"), id, rival()) == :challenged
    bo.send(Server.testing.give_up(id))
    tab = bo.open_tab("/puzzles/{id}")
    copied = "A classmate has already found that one. Can you find another?"
    check_answer(tab, rival())
    expect tab.is_visible(copied) and marks(tab).is_empty()

    repair_clues(ann, id, loose, tight)
    expect becomes_true(15s, () => tab.is_visible("By Ann · Revision 2"))
    tab.click("Check my answer")
    expect tab.is_visible("Not quite. That breaks 1 clue.") and not tab.is_visible(copied)
    expect marks(tab) == ["Fits", "Fits", "Fits", "Broken"]

    repair_clues(ann, id, tight, loose)
    expect becomes_true(15s, () => tab.is_visible("By Ann · Revision 3"))
    tab.click("Check my answer")
    expect tab.is_visible(copied) and marks(tab).is_empty()

    sheet = sheet_for(ann, id)
    expect sheet.attempts.map(it => "{it.tester} {it.outcome.name}")
      == ["Cy challenged", "Bo missed"]
    expect sheet.challenges.map(it => it.tester) == ["Cy"]
    expect ann.send(Server.board.totals()).map(it => "{it.name} {it.challenged}")
      == ["Ann 0", "Cy 1"]
  })
}

test "a miss that a repair lets through is no challenge until it's entered again"
    with scenarios, test_tabs {
  play(() => {
    SolvedPuzzle { id, ann, .. } = solved_puzzle(clues: tight)
    cy = joined("Cy")
    expect tried(cy, id, rival()) == :missed
    repair_clues(ann, id, tight, loose)
    tab = cy.open_tab("/puzzles/{id}")
    expect status(tab) == "Ready to accept"
    expect tab.texts(css(".attempt header .badge")) == ["Not quite"]
    expect board_rows(ann.open_tab("/board")).sorted() == ["A Ann 0 0 1 0", "B Bo 1 0 0 0"]

    check_answer(tab, rival())
    expect status(tab) == "Challenged"
    expect tab.texts(css(".attempt header .badge")) == ["Challenge", "Not quite"]
    expect board_rows(ann.open_tab("/board")).sorted()
      == ["A Ann 0 0 1 0", "B Bo 1 0 0 0", "C Cy 0 1 0 0"]
  })
}

test "giving up asks first, and then shows the answer" with scenarios, test_tabs {
  play(() => {
    tab = joined("Bo").open_tab("/puzzles/{published(joined("Ann"))}")
    tab.click("Give up")
    tab.click("Keep trying")
    expect drawn(tab, ".answer").is_empty()
    tab.click("Give up")
    tab.click("Show the answer")
    expect drawn(tab, ".answer") == ["red Ben dog", "yellow Ada fish", "green Cleo cat"]
  })
}

test "an attempt is saved once, whatever the network does" with scenarios, test_tabs {
  play(() => {
    (id, bo) = (published(joined("Ann")), joined("Bo"))
    tab = bo.open_tab("/puzzles/{id}")
    tab.set_network(each(:lost_request(1), :lost_reply(1), :repeat(5s)))
    check_answer(tab, rival())
    wait(45s)
    expect sheet_for(bo, id).attempts.size == 1 and marks(tab) == ["Fits", "Fits", "Fits"]
  })
}

test "a tester is told if a repair overtakes their attempt, and keeps their street"
    with scenarios, test_tabs {
  play(() => {
    ann = joined("Ann")
    id = published(ann)
    tab = joined("Bo").open_tab("/puzzles/{id}")
    tab.set_network(:late_request(2s))
    check_answer(tab, rival())
    repair_clues(ann, id, loose, tight)
    tab.set_network(:ok)
    expect becomes_true(15s, () => tab.has_text(css("body"), "has just changed the clues"))
    expect becomes_true(15s, () => tab.is_visible("By Ann · Revision 2"))
    tab.click("Check my answer")
    expect marks(tab) == ["Fits", "Fits", "Fits", "Broken"]
  })
}

test "the scratchpad crosses out a pet in just one house" with scenarios, test_tabs {
  play(() => {
    tab = joined("Bo").open_tab("/puzzles/{published(joined("Ann"))}")
    tab.click("Scratchpad: cross out what can't be true")
    tab.click(css(".pad .paint-red button", text: "fish"))
    expect tab.texts(css(".pad [aria-pressed=true]")) == ["fish"]
  })
}

test "a puzzle can be solved on a device that has no room to keep the street"
    with scenarios, test_tabs {
  play(() => {
    tab = joined("Bo").open_tab("/puzzles/{published(joined("Ann"))}")
    tab.set_storage_full(true)
    check_answer(tab, answer())
    expect tab.is_visible("Solved! That's the author's answer.")
  })
}
