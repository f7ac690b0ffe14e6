// A copy of a puzzle would have none of its challenges, so a pupil can only use an answer once.
import sim { Seed }
import tasks
import test_tabs { css }
import server/scenarios { becomes_true, kill, start, wait }
import ../../share/streets { street }
import ../board
import ../catalog
import ../helpers/accounts { joined }
import ../helpers/old_data { old_member, saved_copies, start_on_old_data }
import ../helpers/puzzles { answer, loose, rival, tight, worded }
import ../helpers/requests {
  accept_puzzle, published, repair_clues, sheet_for, tried, withdraw_puzzle,
}
import ../helpers/screens { fill_in, write_puzzle }
import ../main { play }
import ../testing
import ../writing

const refusal = "You've already published a puzzle with this answer. "
  + "Repair that one if it's still open, or choose a different answer."

test "an author can't shed a challenge by publishing the puzzle again" with scenarios {
  play(() => {
    (ann, bo, cy) = (joined("Ann"), joined("Bo"), joined("Cy"))
    id = published(ann)
    expect tried(bo, id, rival()) == :challenged
    cy.send(Server.testing.give_up(id))
    expect published(ann) fails e and e.message == refusal

    expect cy.send(Server.catalog.list()).map(it => it.status) == [:challenged]
    expect cy.send(Server.board.totals()).first_where(it => it.name == "Ann")?.written == 1
  })
}

test "withdrawing a puzzle doesn't free its answer, and nor does a restart" with scenarios {
  play(() => {
    ann = joined("Ann")
    withdraw_puzzle(ann, published(ann))
    disguised = worded(["ben owns dog"], title: "Dog Days")
    expect ann.send(Server.writing.publish(disguised, answer())) fails e and e.message == refusal

    kill()
    start([])
    expect ann.send(Server.writing.publish(disguised, answer())) fails e and e.message == refusal
  })
}

test "another author, another arrangement or another house makes a new puzzle" with scenarios {
  play(() => {
    ann = joined("Ann")
    _ = (published(ann), published(joined("Bo")), published(ann, solution: rival()))
    _ = published(ann, solution: street("ben dog, ada fish, cleo cat, dev bird"))
    expect ann.send(Server.catalog.list()).map(it => it.author) == ["Ann", "Ann", "Bo", "Ann"]
  })
}

test "if two tabs publish one answer at once, just one is saved" (_seed: Seed) with scenarios {
  set_time_limit(120s)
  play(() => {
    (ann, titles) = (joined("Ann"), ["Left Tab", "Right Tab"])
    _ = published(ann)
    outcomes = simulate(only: [], () => tasks.map_index(2, i => {
      _ = published(ann, title: titles[i], solution: rival()) catch e { return copy e.message }
      "saved"
    }))

    winner = outcomes.find("saved") else panic("both were refused")
    expect outcomes[1 - winner] == refusal
    expect ann.send(Server.catalog.list()).map(it => it.wording.title)
      == [titles[winner], "Pet Parade"]
  })
}

test "the writing screen warns of a used answer once it's filled in, and only its author"
    with scenarios, test_tabs {
  is_withdrawn = each(false, true)
  play(() => {
    ann = joined("Ann")
    id = published(ann)
    if is_withdrawn { withdraw_puzzle(ann, id) }

    tab = ann.open_tab("/write")
    expect not tab.is_visible(refusal)
    fill_in(tab, answer())
    expect tab.is_visible(refusal)
    tab.click("4 houses")
    expect not tab.is_visible(refusal)
    tab.click("3 houses")
    expect tab.is_visible(refusal)
    tab.type("Pet in the red house", "cat")
    expect tab.value("Pet in the green house") == "dog" and not tab.is_visible(refusal)

    classmates_tab = joined("Bo").open_tab("/write")
    fill_in(classmates_tab, answer())
    expect not classmates_tab.is_visible(refusal)
  })
}

test "a draft whose answer is used meanwhile is refused, and stays to be changed"
    with scenarios, test_tabs {
  play(() => {
    ann = joined("Ann")
    tab = ann.open_tab("/write")
    write_puzzle(tab)
    _ = published(ann, title: "Elsewhere")
    expect becomes_true(15s, () => tab.is_visible(refusal))
    tab.click("Publish for testing")
    expect tab.texts(css(".form-error")) == [refusal]
    if each(false, true) {
      wait(2s)  // for the draft to be saved
      tab.reload()
    }

    fill_in(tab, rival())
    expect not tab.screen().contains(refusal)
    tab.click("Publish for testing")
    expect ann.send(Server.catalog.list()).map(it => it.wording)
      == [worded(loose), worded(loose, title: "Elsewhere")]
  })
}

test "copies that were already saved work as before, but can't be added to" with scenarios {
  play(() => {
    start_on_old_data(saved_copies)
    (teacher, ann, bo) = (old_member("admin"), old_member("Ann"), joined("Bo"))
    for puzzle in ann.send(Server.catalog.list()) {
      expect sheet_for(ann, puzzle.id).answer == answer()
      repair_clues(ann, puzzle.id, loose, tight)
      expect tried(bo, puzzle.id, answer(), revision: 2) == :solved
      accept_puzzle(teacher, puzzle.id, worded(tight))
    }

    expect published(ann) fails e and e.message == refusal
    expect bo.send(Server.catalog.list()).map(it => it.status) == [:accepted, :accepted]
  })
}
