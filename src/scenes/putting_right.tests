// A refusal goes once what it's about has changed.
import test_tabs { BrowserTab, css }
import server/scenarios
import ../account { joined }
import ../main { play }
import ../vetting { solved_puzzle, SolvedPuzzle }
import ../writing { answer, rival, tight }
import ./authoring { add_clue }
import ./solving { fill_in }

fn refusals(tab: BrowserTab) -> List<Text> { tab.texts(css(".form-error")) }

test "a repair's refusal goes as soon as a clue is added" with scenarios, test_tabs {
  play(() => {
    SolvedPuzzle { id, ann, .. } = solved_puzzle(clues: tight)
    tab = ann.open_tab("/puzzles/{id}/repair")
    for number in reverse 1..=4 { tab.click("Remove clue {number}") }
    tab.click("Save changes")
    expect refusals(tab) == ["Add at least one clue."]
    add_clue(tab, "ben owns dog")
    expect refusals(tab).is_empty()
    tab.click("Save changes")
    expect tab.is_visible("By Ann · Revision 2")
  })
}

test "a new puzzle's refusal goes as soon as the clues or the answer change"
    with scenarios, test_tabs {
  play(() => {
    tab = joined("Bo").open_tab("/write")
    tab.type("Title", "Dog Days")
    fill_in(tab, answer())
    tab.click("Publish for testing")
    expect refusals(tab) == ["Add at least one clue."]
    add_clue(tab, "ben owns dog")
    expect refusals(tab).is_empty()

    fill_in(tab, rival())
    tab.click("Publish for testing")
    expect refusals(tab) == ["“Ben owns the dog.” isn't true of your answer."]
    fill_in(tab, answer())
    expect refusals(tab).is_empty()
    tab.click("Publish for testing")
    expect tab.is_visible("By Bo · Revision 1")
  })
}
