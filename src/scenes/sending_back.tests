// A teacher says what's wrong with a puzzle, and its author answers.
import calls { Edit, Seen }
import test_tabs { BrowserTab, css }
import server/scenarios { becomes_true, kill, start }
import ../account { joined, signed_in }
import ../board
import ../catalog { sheet_for }
import ../main { play }
import ../vetting { accept_clues, cancel_number, send_back_clues, solved_puzzle, SolvedPuzzle }
import ../writing { loose, repair_clues, rival, tight, worded }
import ./authoring { add_clue }
import ./reading { drawn }

fn status(tab: BrowserTab) -> Text { tab.texts(css("main > header .badge")).join("") }
fn verdicts(tab: BrowserTab) -> List<Text> { tab.texts(css(".send-back .badge")) }
fn notes(tab: BrowserTab) -> List<Text> { tab.texts(css(".send-back .note")) }

// Starts and ends on the puzzle's page.
fn retitle(tab: BrowserTab, title: Str, verdict_before_saving: Str) {
  tab.click("Repair clues")
  tab.type("Title", title)
  expect verdicts(tab) == [verdict_before_saving]
  tab.click("Save changes")
}

test "a send-back with a street is answered just while the clues rule that street out"
    with scenarios, test_tabs {
  play(() => {
    SolvedPuzzle { id, ann, tess, .. } = solved_puzzle()
    send_back_clues(tess, id, loose, street: rival(), note: "Who has the dog?")
    (tab, desk) = (ann.open_tab("/puzzles/{id}"), tess.open_tab("/puzzles/{id}"))
    for reader in [tab, desk] {
      expect status(reader) == "Sent back" and notes(reader) == ["Who has the dog?"]
      expect drawn(reader, ".send-back") == ["red Ben cat", "yellow Ada fish", "green Cleo dog"]
      expect reader.count(css(".send-back button")) == 0
    }

    expect desk.is_disabled("Accept") and desk.is_visible("A send-back still stands")
    retitle(tab, "Fish Tale", "Stands")
    expect status(tab) == "Sent back" and verdicts(tab) == ["Stands"]

    tab.click("Repair clues")
    add_clue(tab, "dog left_of cat")
    expect verdicts(tab) == ["Answered"] and sheet_for(ann, id).summary.status == :sent_back
    tab.click("Save changes")
    expect status(tab) == "Ready to accept" and verdicts(tab) == ["Answered"]

    tab.click("Repair clues")
    tab.click("Remove clue 4")
    tab.click("Save changes")
    expect status(tab) == "Sent back" and verdicts(tab) == ["Stands"]

    tab.click("Repair clues")
    add_clue(tab, "dog left_of cat")
    tab.click("Save changes")
    desk.reload()
    desk.click("Accept")
    expect status(desk) == "Accepted"
  })
}

test "a send-back with no street takes a puzzle out of the book, and stands until it's changed or canceled"
    with scenarios, test_tabs {
  play(() => {
    SolvedPuzzle { id, ann, tess, .. } = solved_puzzle()
    accept_clues(tess, id, loose)
    send_back_clues(tess, id, loose, note: "Please fix the title")
    expect ann.open_tab("/book").count(css(".book-page")) == 0
    expect ann.send(Server.board.totals()).first_where(it => it.name == "Ann")?.accepted == 0

    repair_clues(ann, id, loose, loose.reversed())
    tab = ann.open_tab("/puzzles/{id}")
    expect status(tab) == "Sent back" and verdicts(tab) == ["Stands"]
    expect tab.count(css(".send-back button")) == 0
    retitle(tab, "Fish Tale", "Answered")
    expect status(tab) == "Ready to accept" and ann.open_tab("/book").count(css(".book-page")) == 0
    retitle(tab, "Pet Parade", "Stands")
    expect status(tab) == "Sent back"

    desk = signed_in("admin").open_tab("/puzzles/{id}")
    desk.click("Cancel send-back 1")
    desk.click("Keep it")
    expect verdicts(desk) == ["Stands"]
    desk.click("Cancel send-back 1")
    desk.click("Cancel it")
    expect status(desk) == "Ready to accept" and desk.count(css(".send-back button")) == 0

    kill()
    start([])
    later = ann.open_tab("/puzzles/{id}")
    expect notes(later) == ["Please fix the title"] and verdicts(later) == ["Canceled"]
    expect later.texts(css(".send-back h3")) == ["Tess"]
    expect later.texts(css(".send-back hgroup p")) == ["Revision 1 · now"]
  })
}

test "each send-back is judged by itself, and its author still sees them after withdrawing"
    with scenarios, test_tabs {
  play(() => {
    SolvedPuzzle { id, ann, tess, .. } = solved_puzzle()
    send_back_clues(tess, id, loose, street: rival(), note: "First")
    send_back_clues(tess, id, loose, note: "Second")
    tab = ann.open_tab("/puzzles/{id}/repair")
    expect verdicts(tab) == ["Stands", "Stands"]
    tab.type("Story (optional)", "Three friends moved in.")
    expect verdicts(tab) == ["Answered", "Stands"]
    tab.click("Save changes")
    expect status(tab) == "Sent back" and verdicts(tab) == ["Answered", "Stands"]

    tab.click("Withdraw")
    tab.click("Withdraw it")
    expect status(tab) == "Withdrawn" and notes(tab) == ["Second", "First"]

    gone = "This puzzle has been withdrawn."
    seen = Seen.of(sheet_for(tess, id).summary.wording)
    expect tess.send(Server.vetting.send_back(id, seen, none, "Third")) fails e
      and e.message == gone
    expect cancel_number(tess, id, 2) fails e and e.message == gone
    expect tess.open_tab("/puzzles/{id}").count(css(".send-back button")) == 0
  })
}

test "a classmate's page has the status, and nothing of the send-back" with scenarios, test_tabs {
  play(() => {
    SolvedPuzzle { id, bo, tess, .. } = solved_puzzle()
    send_back_clues(tess, id, loose, street: rival(), note: "Ben has the dog, but say so")
    (finished, trying) = (bo.open_tab("/puzzles/{id}"), joined("Cy").open_tab("/puzzles/{id}"))
    for tab in [finished, trying] {
      expect status(tab) == "Sent back" and tab.count(css(".send-back")) == 0
      expect not tab.screen().contains("say so") and not tab.screen().contains("Tess")
    }

    expect trying.texts(css("[role=tab]"))[..2] == ["Your attempts (0)", "Your challenges (0)"]
  })
}
