import test_tabs { css }
import server/scenarios { becomes_true }
import ../helpers/accounts { joined, signed_in }
import ../helpers/clubs { small_book, SmallBook, solved_puzzle, SolvedPuzzle }
import ../helpers/puzzles { answer, loose, rival, tight, worded, wrong }
import ../helpers/requests { published, repair_clues, send_back_puzzle, tried, withdraw_puzzle }
import ../main { play }
import ../testing

test "the workshop counts solves and challenges, and sorts puzzles onto shelves"
    with scenarios, test_tabs {
  play(() => {
    (ann, bo, cy) = (joined("Ann"), joined("Bo"), joined("Cy"))
    first = published(ann, title: "First")
    second = published(ann, title: "Second", solution: rival())
    _ = published(bo, title: "Third")
    withdraw_puzzle(bo, published(bo, solution: rival()))
    _ = (tried(bo, first, wrong()), tried(bo, first, answer()))
    cy.send(Server.testing.give_up(first))
    _ = (tried(bo, second, answer()), tried(cy, second, answer()))

    tab = bo.open_tab("/")
    expect tab.texts(css(".puzzle h2")) == ["Third", "Second", "First"]
    expect tab.texts(css(".puzzle .badge")) == ["Needs testers", "Challenged", "Ready to accept"]
    expect tab.texts(css(".tally")) == [
      "3 clues · 0 solves · 0 challenges",
      "3 clues · 0 solves · 2 challenges",
      "3 clues · 1 solve · 0 challenges",
    ]
    expect tab.texts(css(".puzzle small")) == ["You solved it"]
    tab.click("To try (1)")
    expect tab.texts(css(".puzzle h2")) == ["Second"]
    tab.click("Mine (2)")
    expect tab.texts(css(".puzzle h2")) == ["Pet Parade", "Third"]

    desk = signed_in("admin").open_tab("/?shelf=ready")
    expect desk.texts(css("[role=tab]"))
      == ["All (3)", "Ready (1)", "Challenged (1)", "Sent back (0)", "Withdrawn (1)"]
    expect desk.texts(css(".puzzle h2")) == ["First"]
  })
}

test "an empty workshop says so, and shows a puzzle once it's published" with scenarios, test_tabs {
  play(() => {
    tab = joined("Bo").open_tab("/")
    expect tab.is_visible("There are no puzzles yet.")
    _ = published(joined("Ann"))
    expect becomes_true(15s, () => tab.is_visible("Pet Parade"))
  })
}

test "the Sent back shelf has all such puzzles for a teacher, and a pupil's own while there are any"
    with scenarios, test_tabs {
  play(() => {
    SolvedPuzzle { id, ann, bo, tess } = solved_puzzle()
    cys = published(joined("Cy"), title: "Cy's")
    _ = (published(ann, title: "Fine", solution: rival()), tried(bo, cys, rival()))
    send_back_puzzle(tess, id, worded(loose), street: rival())
    send_back_puzzle(tess, cys, worded(loose, title: "Cy's"), note: "Rename it")

    desk = tess.open_tab("/")
    expect desk.texts(css("[role=tab]"))
      == ["All (3)", "Ready (0)", "Challenged (0)", "Sent back (2)", "Withdrawn (0)"]
    desk.click("Sent back (2)")
    expect desk.texts(css(".puzzle h2")) == ["Cy's", "Pet Parade"]

    classmates = bo.open_tab("/?shelf=sent_back")
    expect classmates.texts(css("[role=tab]")) == ["All (3)", "To try (2)", "Mine (0)"]
    expect classmates.texts(css(".puzzle .badge")) == ["Needs testers", "Sent back", "Sent back"]

    tab = ann.open_tab("/")
    tab.click("Sent back (1)")
    expect tab.texts(css(".puzzle h2")) == ["Pet Parade"]
    repair_clues(ann, id, loose, tight)
    expect becomes_true(15s, () => tab.count(css("[role=tab]")) == 3)
    expect tab.texts(css("[aria-selected=true]")) == ["All (3)"] and tab.count(css(".puzzle")) == 3
  })
}

test "a teacher sees all five shelves on a phone, without scrolling sideways"
    with scenarios, test_tabs {
  play(() => {
    SmallBook { tess, parade_id, .. } = small_book()
    send_back_puzzle(tess, parade_id, worded(loose), street: rival())
    send_back_puzzle(tess, parade_id, worded(loose))
    desk = tess.open_tab("/")
    desk.resize(390, 800)
    expect desk.texts(css("[role=tab]"))
      == ["All (2)", "Ready (0)", "Challenged (0)", "Sent back (1)", "Withdrawn (0)"]
    expect desk.bounding_boxes(css("[role=tab]"))
      .all(it => it.x >= 0.0 and it.x + it.width <= 390.0)
    expect not desk.overflows_horizontally(css("html, [role=tablist], [role=tab]"))
  })
}
