// Pupils share computers, and what one leaves on a screen or in a draft may be a secret answer.
import test_tabs { BrowserTab, css, open_tab }
import server/scenarios { becomes_true, day, move_clock, wait }
import ../helpers/accounts { invited, joined, sign_in_by_form }
import ../helpers/clubs { solved_puzzle, SolvedPuzzle }
import ../helpers/puzzles { answer, loose, worded }
import ../helpers/requests { accept_puzzle, published }
import ../helpers/screens {
  add_clue, cross_out_fish, crossed_out_count, fill_in, write_note, write_puzzle,
}
import ../main { play }

type Leaving = signs_out | signs_out_in_another_tab | lets_the_session_end

fn sit_down(name: Str, address: Str, computer: Str = "shared") -> BrowserTab {
  tab = open_tab(address, browser: computer)
  sign_in_by_form(tab, name, "a-password")
  tab
}

// The next pupil signs in on the same tab, and goes to the same screen.
fn hand_over(tab: BrowserTab, leaving: Leaving, next_name: Str) {
  address = tab.address()
  wait(2s)  // for any draft to be saved
  match leaving {
    :signs_out => tab.click("Sign out")
    :signs_out_in_another_tab => open_tab("/", browser: "shared").click("Sign out")
    :lets_the_session_end => move_clock(day * 31)
  }

  expect becomes_true(2m, () => tab.is_visible("Sign in"))
  expect not tab.screen().contains("fish")
  sign_in_by_form(tab, next_name, "a-password")
  if tab.address() != address { tab.visit(address) }
  expect tab.is_visible("Your account, {next_name}")
}

fn any_leaving() -> Leaving { Leaving.all[each(0..Leaving.all.size)] }

test "an unpublished puzzle is hidden from the next pupil, and kept for its author"
    with scenarios, test_tabs {
  leaving = any_leaving()
  play(() => {
    _ = (joined("Ann"), joined("Bo"))
    tab = sit_down("Ann", "/write")
    write_puzzle(tab)
    hand_over(tab, leaving, "Bo")
    expect tab.value("Title") == "" and tab.value("Pet in the red house") == ""
    expect tab.screen() == sit_down("Bo", "/write", computer: "unused").screen()

    hand_over(tab, :signs_out, "Ann")
    expect tab.value("Title") == "Pet Parade" and tab.value("Pet in the red house") == "dog"
  })
}

test "an unsaved repair is hidden from the next pupil, and kept for its author"
    with scenarios, test_tabs {
  leaving = any_leaving()
  play(() => {
    (id, _) = (published(joined("Ann")), joined("Bo"))
    tab = sit_down("Ann", "/puzzles/{id}/repair")
    add_clue(tab, "ben owns dog")
    hand_over(tab, leaving, "Bo")
    expect tab.screen() == sit_down("Bo", tab.address(), computer: "unused").screen()

    hand_over(tab, :signs_out, "Ann")
    expect tab.is_visible("Ben owns the dog.")
  })
}

test "a teacher's unsent note is hidden from the next pupil" with scenarios, test_tabs {
  leaving = any_leaving()
  play(() => {
    (id, _, _) = (published(joined("Ann")), joined("Bo"), invited("Tess", :teacher))
    tab = sit_down("Tess", "/puzzles/{id}")
    write_note(tab, "Say who has the fish")
    hand_over(tab, leaving, "Bo")
    expect tab.screen() == sit_down("Bo", tab.address(), computer: "unused").screen()
  })
}

test "the book's answers are hidden from the next pupil" with scenarios, test_tabs {
  leaving = any_leaving()
  play(() => {
    SolvedPuzzle { id, tess, .. } = solved_puzzle()
    accept_puzzle(tess, id, worded(loose))
    _ = joined("Cy")
    tab = sit_down("Tess", "/book")
    expect tab.count(css(".book-answer .street")) == 1
    hand_over(tab, leaving, "Cy")
    expect tab.screen() == sit_down("Cy", tab.address(), computer: "unused").screen()
  })
}

test "a solver's work is hidden from the next pupil, whether or not it was checked"
    with scenarios, test_tabs {
  (leaving, is_checked) = (any_leaving(), each(false, true))
  play(() => {
    (id, _, _) = (published(joined("Ann")), joined("Bo"), joined("Cy"))
    tab = sit_down("Cy", "/puzzles/{id}")
    fill_in(tab, answer())
    cross_out_fish(tab)
    if is_checked { tab.click("Check my answer") }
    expect tab.is_visible("The author's answer") == is_checked
    hand_over(tab, leaving, "Bo")
    expect tab.value("Pet in the red house") == ""
    expect tab.screen() == sit_down("Bo", tab.address(), computer: "unused").screen()
    expect crossed_out_count(tab) == 0
  })
}

test "Back doesn't show the next pupil an answer that was on an earlier screen"
    with scenarios, test_tabs {
  leaving = any_leaving()
  play(() => {
    (id, _) = (published(joined("Ann")), joined("Bo"))
    tab = sit_down("Ann", "/puzzles/{id}")
    expect tab.is_visible("The author's answer")
    tab.click("Workshop")
    hand_over(tab, leaving, "Bo")
    tab.back()
    expect tab.is_visible("Who lives where?") and not tab.is_visible("The author's answer")
  })
}
