// Follows "Try it" in README.md, in one tab. If this has to change, so does that. Printing is
// tested in book.tests and test/print.mjs.
import test_tabs { BrowserTab, css, open_tab }
import server/scenarios { checkpoint }
import ../helpers/accounts { mailed_code, sign_in_by_form }
import ../helpers/puzzles { answer, rival }
import ../helpers/screens { add_clue, check_answer, drawn, invite_by_form, status, write_puzzle }
import ../main { play }

fn open_puzzle_as(tab: BrowserTab, name: Str) {
  tab.click("Sign out")
  sign_in_by_form(tab, name, "a-password")
  tab.click("Pet Parade")
}

test "a new club gets from its first invitations to a book" with scenarios, test_tabs {
  set_time_limit(120s)
  play(() => {
    (tab, since) = (open_tab("/"), checkpoint())
    sign_in_by_form(tab, "admin", "a-password")
    tab.click("People")
    for name in ["Ann", "Bo"] {
      invite_by_form(tab, name, "{name.lower_ascii()}@example.com")
    }

    for name in ["Ann", "Bo"] {
      tab.visit("/reset#{mailed_code(name, since)}")
      tab.type("Password", "a-password")
      tab.click("Set password")
      tab.click("Sign in with it")
    }

    sign_in_by_form(tab, "Ann", "a-password")
    tab.click("Write a puzzle")
    write_puzzle(tab)
    tab.click("Publish for testing")

    open_puzzle_as(tab, "Bo")
    check_answer(tab, rival())
    expect status(tab) == "Challenged"

    open_puzzle_as(tab, "Ann")
    tab.click("Repair clues")
    add_clue(tab, "dog left_of cat")
    tab.click("Save changes")

    open_puzzle_as(tab, "Bo")
    check_answer(tab, answer())
    expect status(tab) == "Ready to accept"

    open_puzzle_as(tab, "admin")
    tab.click("Accept")
    tab.click("Book")
    expect tab.texts(css("main h2")) == ["1. Pet Parade", "Answers"]
    expect drawn(tab, ".book-answer") == ["red Ben dog", "yellow Ada fish", "green Cleo cat"]
  })
}
