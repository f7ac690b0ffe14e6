import test_tabs { BrowserTab, css }
import server/scenarios { becomes_true, wait }
import ../helpers/accounts { joined, signed_in }
import ../helpers/puzzles { answer, loose, rival, tight, vague }
import ../helpers/requests { published, repair_clues, sheet_for, tried }
import ../helpers/screens { drawn }
import ../main { play }

fn checklist_becomes(tab: BrowserTab, expected: List<Text>) -> Bool {
  becomes_true(15s, () => tab.texts(css(".checklist li")) == expected)
}

fn buttons(tab: BrowserTab) -> List<Text> { tab.texts(css(".decisions > *")) }

test "a teacher watches a puzzle become ready, and accepts it" with scenarios, test_tabs {
  play(() => {
    (ann, bo) = (joined("Ann"), joined("Bo"))
    id = published(ann)
    tab = signed_in("admin").open_tab("/puzzles/{id}")
    expect checklist_becomes(tab, ["Nobody has solved it yet", "No challenges so far"])
    expect tab.is_disabled("Accept")

    _ = (tried(bo, id, answer()), tried(bo, id, rival()), tried(joined("Cy"), id, rival()))
    expect checklist_becomes(tab, ["Solved by 1 classmate", "2 challenges still fit"])
    expect tab.is_disabled("Accept")
    expect tab.texts(css(".advice")) == ["For teachers only: these clues have 2 solutions."]

    repair_clues(ann, id, loose, tight)
    expect checklist_becomes(tab, ["Solved by 1 classmate", "Every challenge is ruled out"])
    expect tab.has_text(css(".advice"), "1 solution. Only an earlier revision has been solved.")
    tab.reload()  // The next test has a teacher who doesn't.
    tab.click("Accept")
    expect tab.is_visible("Accepted") and buttons(tab) == ["Withdraw", "Send back"]
    expect buttons(ann.open_tab("/puzzles/{id}")).is_empty()
    expect [ann, bo].all(pupil => sheet_for(pupil, id).solutions is none)
  })
}

test "Accept is refused once if the clues changed while the screen was open"
    with scenarios, test_tabs {
  play(() => {
    ann = joined("Ann")
    id = published(ann)
    _ = tried(joined("Bo"), id, answer())
    tab = signed_in("admin").open_tab("/puzzles/{id}")
    repair_clues(ann, id, loose, ["ada owns fish"])
    expect becomes_true(15s, () => tab.is_visible("By Ann · Revision 2"))
    tab.click("Accept")
    tab.click("Accept anyway")
    expect tab.has_text(css("body"), "has changed since")
    expect sheet_for(ann, id).summary.status == :ready
    tab.click("Accept")
    tab.click("Accept anyway")
    expect tab.is_visible("Accepted")
  })
}

test "a teacher sees the other solutions, and is asked before accepting them"
    with scenarios, test_tabs {
  play(() => {
    (ann, bo) = (joined("Ann"), joined("Bo"))
    id = published(ann)
    _ = tried(bo, id, answer())
    tab = signed_in("admin").open_tab("/puzzles/{id}")
    expect tab.has_text(css(".advice"), "these clues have 2 solutions.")
    expect drawn(tab, ".others") == ["red Ben cat", "yellow Ada fish", "green Cleo dog"]
    tab.click("Accept")
    expect tab.is_visible("These clues have 2 solutions. Accept anyway?")
    tab.click("Cancel")
    expect sheet_for(ann, id).summary.status == :ready

    bens: [Str] = ["ben lives_in red", "ben owns dog"]
    repair_clues(ann, id, loose, bens)
    expect becomes_true(15s, () => tab.has_text(css(".advice"), "these clues have 4 solutions."))
    expect drawn(tab, ".others").chunks(3).map(it => it.join(", ")) == [
      "red Ben dog, yellow Ada cat, green Cleo fish",
      "red Ben dog, yellow Cleo cat, green Ada fish",
      "red Ben dog, yellow Cleo fish, green Ada cat",
    ]

    repair_clues(ann, id, bens, ["ada does_not_own cat"])
    expect becomes_true(15s, () => tab.has_text(css(".advice"), "these clues have 24 solutions."))
    expect drawn(tab, ".others").chunks(3).map(it => it.join(", ")) == [
      "red Ada dog, yellow Ben cat, green Cleo fish",
      "red Ada dog, yellow Ben fish, green Cleo cat",
      "red Ada fish, yellow Ben cat, green Cleo dog",
    ]

    for pupil in [ann, bo] {
      expect sheet_for(pupil, id).solutions is none
      expect pupil.open_tab("/puzzles/{id}").count(css(".advice, .others")) == 0
    }
  })
}

test "Accept is refused if the clues change while it's asking" with scenarios, test_tabs {
  play(() => {
    ann = joined("Ann")
    id = published(ann)
    _ = tried(joined("Bo"), id, answer())
    tab = signed_in("admin").open_tab("/puzzles/{id}")
    tab.click("Accept")
    repair_clues(ann, id, loose, vague)
    wait(15s)
    tab.click("Accept anyway")
    expect tab.has_text(css("body"), "has changed since")
    expect sheet_for(ann, id).summary.status == :ready
  })
}

test "an author withdraws a puzzle, which a classmate isn't offered" with scenarios, test_tabs {
  play(() => {
    ann = joined("Ann")
    address: Text = "/puzzles/{published(ann)}"
    (mine, theirs) = (ann.open_tab(address), joined("Bo").open_tab(address))
    expect buttons(mine) == ["Withdraw", "Repair clues"] and buttons(theirs).is_empty()
    mine.click("Withdraw")
    mine.click("Withdraw it")
    expect mine.is_visible("Withdrawn") and buttons(mine).is_empty()
    expect becomes_true(15s, () => theirs.has_text(css("body"), "It may have been withdrawn."))
  })
}
