import test_tabs { css }
import server/scenarios { becomes_true }
import ../helpers/accounts { joined }
import ../helpers/puzzles { loose, rival, wrong }
import ../helpers/requests { published, repair_clues, tried }
import ../helpers/screens { drawn }
import ../main { play }
import ../testing

test "an author sees each attempt against its own revision, and challenges against the latest"
    with scenarios, test_tabs {
  play(() => {
    (ann, bo, cy) = (joined("Ann"), joined("Bo"), joined("Cy"))
    id = published(ann)
    _ = tried(bo, id, rival())
    repair_clues(ann, id, loose, ["ada owns fish", "ben owns dog"])
    _ = tried(cy, id, wrong(), revision: 2)
    cy.send(Server.testing.give_up(id))

    tab = ann.open_tab("/")
    tab.click("Pet Parade")
    expect tab.is_visible("By Ann · Revision 2") and tab.is_visible("Gave up: Cy")
    expect drawn(tab, ".answer") == ["red Ben dog", "yellow Ada fish", "green Cleo cat"]
    expect tab.texts(css(".attempt h3")) == ["Cy", "Bo"]
    expect tab.texts(css(".attempt header .badge")) == ["Not quite", "Challenge"]
    expect tab.texts(css(".attempt summary")) == ["Fits 1 of 2 clues", "Fits 3 of 3 clues"]

    tab.click("Challenges (1)")
    expect drawn(tab, ".challenge") == ["red Ben cat", "yellow Ada fish", "green Cleo dog"]
    expect tab.is_visible("Ruled out") and tab.is_visible("It breaks “Ben owns the dog.”")

    tab.click("Revisions (2)")
    expect tab.texts(css(".revision li:has(.badge) span")) == ["Ben owns the dog.", "New"]
    expect tab.texts(css("del"))
      == ["Ben lives in the red house.", "Ada lives somewhere left of Cleo."]
  })
}

test "a classmate who is still trying sees neither the answer nor a challenge"
    with scenarios, test_tabs {
  play(() => {
    id = published(joined("Ann"))
    _ = tried(joined("Bo"), id, rival())
    tab = joined("Cy").open_tab("/puzzles/{id}")
    expect tab.is_visible("Challenged") and tab.is_visible("Ada owns the fish.")
    expect not tab.is_visible("The author's answer") and tab.is_visible("No attempts to show yet.")
    tab.click("Your challenges (0)")
    expect tab.is_visible("No challenges to show yet.")
  })
}

test "the tabs say that they have only a classmate's own, until they finish"
    with scenarios, test_tabs {
  play(() => {
    (id, cy) = (published(joined("Ann")), joined("Cy"))
    _ = (tried(joined("Bo"), id, rival()), tried(cy, id, wrong()), tried(cy, id, rival()))
    tab = cy.open_tab("/puzzles/{id}")
    expect tab.texts(css("[role=tab]"))
      == ["Your attempts (2)", "Your challenges (1)", "Revisions (1)"]

    cy.send(Server.testing.give_up(id))
    expect becomes_true(15s, () => tab.is_visible("The author's answer"))
    expect tab.texts(css("[role=tab]")) == ["Attempts (3)", "Challenges (2)", "Revisions (1)"]
  })
}
