// A teacher corrects a name, under People.
import test_tabs { BrowserTab, css }
import server/scenarios { kill, start }
import ../catalog { sheet_for }
import ../main { play }
import ../vetting { accept_clues, solved_puzzle, SolvedPuzzle }
import ../writing { tight }
import ./sending_back { status }

fn correct(office: BrowserTab, email: Str, name: Str) {
  office.click("Manage {email}")
  office.click("Correct name")
  office.type("Name", name)
  office.click("Save name")
}

test "a corrected name shows on the puzzle, in the book and on the board, and after a restart"
    with scenarios, test_tabs {
  play(() => {
    SolvedPuzzle { id, ann, bo, tess } = solved_puzzle(clues: tight)
    accept_clues(tess, id, tight)
    office = tess.open_tab("/people")
    correct(office, "ann@example.com", "Anne")
    correct(office, "bo@example.com", "Beau")
    expect office.is_visible("Anne")
      and office.is_visible("Beau")
      and office.count(css("dialog")) == 0

    for is_restarted in [false, true] {
      if is_restarted {
        kill()
        start([])
      }

      tab = ann.open_tab("/puzzles/{id}")
      expect status(tab) == "Accepted" and tab.is_visible("By Anne · Revision 1")
      expect tab.texts(css(".attempt h3")) == ["Beau"]
      expect sheet_for(ann, id).finishes.map(it => "{it.tester} {it.ending.name}")
        == ["Beau solved"]

      tab.click("Book")
      expect tab.texts(css(".book-page hgroup p, .book-answer hgroup p")) == ["By Anne", "By Anne"]

      tab.click("Board")
      rows = tab.texts(css("tbody th, tbody td")).chunks(5).map(row => row.join(" "))
      expect rows.sorted() == ["A Anne 0 0 1 1", "B Beau 1 0 0 0"]
      expect bo.open_tab("/").is_visible("Your account, Beau")
    }
  })
}
