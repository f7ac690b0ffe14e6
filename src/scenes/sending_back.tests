// A teacher says what's wrong with a puzzle, and its author answers.
import test_tabs { BrowserTab, css }
import server/scenarios { becomes_true, kill, start, wait }
import ../board
import ../catalog
import ../helpers/accounts { joined, signed_in }
import ../helpers/clubs { solved_puzzle, SolvedPuzzle }
import ../helpers/old_data { old_member, restart_on_old_data, saved_book, start_on_old_data }
import ../helpers/puzzles { loose, rival, tight, worded }
import ../helpers/requests {
  accept_puzzle, cancel_number, repair_clues, send_back_puzzle, sheet_for,
}
import ../helpers/screens { add_clue, drawn, status, verdicts, write_note }
import ../main { play }

fn notes(tab: BrowserTab) -> List<Text> { tab.texts(css(".send-back .note")) }

// Starts and ends on the puzzle's page.
fn retitle(tab: BrowserTab, title: Str, verdict_before_saving: Str) {
  tab.click("Repair clues")
  tab.type("Title", title)
  expect verdicts(tab) == [verdict_before_saving]
  tab.click("Save changes")
}

test "a send-back with a street is answered just while the clues rule that street out"
    with scenarios, test_tabs {
  play(() => {
    SolvedPuzzle { id, ann, tess, .. } = solved_puzzle()
    desk = tess.open_tab("/puzzles/{id}")
    write_note(desk, "Who has the dog?")
    desk.click("Attach solution 1")
    desk.click("Send it back")
    tab = ann.open_tab("/puzzles/{id}")
    for reader in [tab, desk] {
      expect status(reader) == "Sent back" and notes(reader) == ["Who has the dog?"]
      expect drawn(reader, ".send-back") == ["red Ben cat", "yellow Ada fish", "green Cleo dog"]
      expect reader.count(css(".send-back button")) == 0
    }

    expect desk.is_disabled("Accept") and desk.is_visible("A send-back still stands")
    retitle(tab, "Fish Tale", "Stands")
    expect status(tab) == "Sent back" and verdicts(tab) == ["Stands"]

    tab.click("Repair clues")
    add_clue(tab, "dog left_of cat")
    expect verdicts(tab) == ["Answered"] and sheet_for(ann, id).summary.status == :sent_back
    tab.click("Save changes")
    expect status(tab) == "Ready to accept" and verdicts(tab) == ["Answered"]

    tab.click("Repair clues")
    tab.click("Remove clue 4")
    tab.click("Save changes")
    expect status(tab) == "Sent back" and verdicts(tab) == ["Stands"]

    tab.click("Repair clues")
    add_clue(tab, "dog left_of cat")
    tab.click("Save changes")
    desk.reload()
    desk.click("Accept")
    expect status(desk) == "Accepted"
  })
}

test "a send-back with no street takes a puzzle out of the book, and stands until it's changed or canceled"
    with scenarios, test_tabs {
  play(() => {
    SolvedPuzzle { id, ann, tess, .. } = solved_puzzle()
    accept_puzzle(tess, id, worded(loose))
    send_back_puzzle(tess, id, worded(loose), note: "Please fix the title")
    expect ann.open_tab("/book").count(css(".book-page")) == 0
    expect ann.send(Server.board.totals()).first_where(it => it.name == "Ann")?.accepted == 0

    repair_clues(ann, id, loose, loose.reversed())
    tab = ann.open_tab("/puzzles/{id}")
    expect status(tab) == "Sent back" and verdicts(tab) == ["Stands"]
    expect tab.count(css(".send-back button")) == 0
    retitle(tab, "Fish Tale", "Answered")
    expect status(tab) == "Ready to accept" and ann.open_tab("/book").count(css(".book-page")) == 0
    retitle(tab, "Pet Parade", "Stands")
    expect status(tab) == "Sent back"

    desk = signed_in("admin").open_tab("/puzzles/{id}")
    desk.click("Cancel send-back 1")
    desk.click("Keep it")
    expect verdicts(desk) == ["Stands"]
    desk.click("Cancel send-back 1")
    desk.click("Cancel it")
    expect status(desk) == "Ready to accept" and desk.count(css(".send-back button")) == 0

    kill()
    start([])
    later = ann.open_tab("/puzzles/{id}")
    expect notes(later) == ["Please fix the title"] and verdicts(later) == ["Canceled"]
    expect later.texts(css(".send-back h3")) == ["Tess"]
    expect later.texts(css(".send-back hgroup p")) == ["Revision 1 · now"]
  })
}

test "each send-back is judged by itself, and its author still sees them after withdrawing"
    with scenarios, test_tabs {
  play(() => {
    SolvedPuzzle { id, ann, tess, .. } = solved_puzzle()
    send_back_puzzle(tess, id, worded(loose), street: rival(), note: "First")
    send_back_puzzle(tess, id, worded(loose), note: "Second")
    tab = ann.open_tab("/puzzles/{id}/repair")
    expect verdicts(tab) == ["Stands", "Stands"]
    tab.type("Story (optional)", "Three friends moved in.")
    expect verdicts(tab) == ["Answered", "Stands"]
    tab.click("Save changes")
    expect status(tab) == "Sent back" and verdicts(tab) == ["Answered", "Stands"]

    tab.click("Withdraw")
    tab.click("Withdraw it")
    expect status(tab) == "Withdrawn" and notes(tab) == ["Second", "First"]

    gone = "This puzzle has been withdrawn."
    seen = sheet_for(tess, id).summary.wording
    expect send_back_puzzle(tess, id, seen, note: "Third") fails e and e.message == gone
    expect cancel_number(tess, id, 2) fails e and e.message == gone
    expect tess.open_tab("/puzzles/{id}").count(css(".send-back button")) == 0
  })
}

test "just a send-back with a street has a caption, which is above it" with scenarios, test_tabs {
  play(() => {
    SolvedPuzzle { id, ann, tess, .. } = solved_puzzle()
    accept_puzzle(tess, id, worded(loose))
    send_back_puzzle(tess, id, worded(loose), street: rival())
    send_back_puzzle(tess, id, worded(loose))
    caption = css("p", text: "The clues should rule out this street:")
    for tab in [ann.open_tab("/puzzles/{id}"), ann.open_tab("/puzzles/{id}/repair")] {
      expect tab.count(css(".send-back")) == 2 and tab.count(caption) == 1
      expect drawn(tab, ".send-back") == ["red Ben cat", "yellow Ada fish", "green Cleo dog"]
      (words, picture) = (tab.bounding_box(caption), tab.bounding_box(css(".send-back .street")))
      expect words.x == picture.x and words.y + words.height <= picture.y
    }
  })
}

test "a classmate's page has the status, and nothing of the send-back" with scenarios, test_tabs {
  play(() => {
    SolvedPuzzle { id, bo, tess, .. } = solved_puzzle()
    send_back_puzzle(tess, id, worded(loose), street: rival(), note: "Ben has the dog, but say so")
    (finished, trying) = (bo.open_tab("/puzzles/{id}"), joined("Cy").open_tab("/puzzles/{id}"))
    for tab in [finished, trying] {
      expect status(tab) == "Sent back" and tab.count(css(".send-back")) == 0
      expect not tab.screen().contains("say so") and not tab.screen().contains("Tess")
    }

    expect trying.texts(css("[role=tab]"))[..2] == ["Your attempts (0)", "Your challenges (0)"]
  })
}

test "the form refuses a blank or long note, and is fresh after each send-back"
    with scenarios, test_tabs {
  play(() => {
    SolvedPuzzle { id, tess, .. } = solved_puzzle()
    desk = tess.open_tab("/puzzles/{id}")
    for note in [Text("   "), "x".repeat(401)] {
      write_note(desk, note)
      desk.click("Send it back")
      expect desk.is_visible("Enter a note of up to 400 characters.") and notes(desk).is_empty()
    }

    write_note(desk, "x".repeat(400))
    desk.click("Attach solution 1")
    desk.set_network(:lost_reply(1))
    desk.click("Send it back")
    wait(45s)
    expect notes(desk) == ["x".repeat(400)] and not desk.is_visible("What's wrong?")

    desk.click("Send back")
    expect desk.value("What's wrong?") == "" and desk.is_checked("No street")
    desk.type("What's wrong?", "Be kinder")
    desk.click("Send it back")
    expect sheet_for(tess, id).send_backs.map(it => it.objection is :street(_)) == [true, false]
  })
}

type Timing = before_the_form_opens | while_typing | just_before_sending

test "a send-back is refused once if the clues have changed, and its note stays"
    with scenarios, test_tabs {
  timing = Timing.all[each(0..Timing.all.size)]
  play(() => {
    SolvedPuzzle { id, ann, tess, .. } = solved_puzzle()
    desk = tess.open_tab("/puzzles/{id}")
    if timing != :before_the_form_opens {
      write_note(desk, "Who has the dog?")
      desk.click("Attach solution 1")
    }

    if timing == :just_before_sending { desk.set_network(:offline) }
    repair_clues(ann, id, loose, tight)
    if timing != :just_before_sending {
      expect becomes_true(15s, () => desk.is_visible("By Ann · Revision 2"))
    }

    if timing == :before_the_form_opens { write_note(desk, "Who has the dog?") }
    expect desk.is_visible("By Ann · Revision 1") == (timing == :just_before_sending)
    desk.click("Send it back")
    desk.set_network(:ok)
    expect becomes_true(30s, () => desk.has_text(css("body"), "has changed since"))
    expect desk.value("What's wrong?") == "Who has the dog?"
    expect sheet_for(tess, id).send_backs.is_empty()

    desk.click("Send it back")
    expect notes(desk) == ["Who has the dog?"] and drawn(desk, ".send-back").is_empty()
  })
}

test "the chosen street stays chosen if a repair moves it among those offered"
    with scenarios, test_tabs {
  play(() => {
    SolvedPuzzle { id, ann, tess, .. } = solved_puzzle()
    desk = tess.open_tab("/puzzles/{id}")
    write_note(desk, "Who has the dog?")
    desk.click("Attach solution 1")
    repair_clues(ann, id, loose, ["ben lives_in red", "ada left_of cleo"])
    expect becomes_true(15s, () => desk.is_visible("Attach solution 3"))
    expect desk.is_checked("Attach solution 2")
    for _ in 0..2 { desk.click("Send it back") }
    expect sheet_for(tess, id).send_backs.map(it => it.objection) == [:street(rival())]
  })
}

test "a puzzle that was already accepted is still in the book, and can be sent back"
    with scenarios, test_tabs {
  play(() => {
    start_on_old_data(saved_book)
    teacher = old_member("admin")
    book = teacher.open_tab("/book")
    expect book.texts(css(".book-page h2")) == ["1. Pet Parade"]
    expect drawn(book, ".book-answer") == ["red Ben dog", "yellow Ada fish", "green Cleo cat"]

    id = copy teacher.send(Server.catalog.list())[0].id
    expect sheet_for(teacher, id).send_backs.is_empty()
    send_back_puzzle(teacher, id, worded(loose), street: rival())
    restart_on_old_data()
    expect sheet_for(teacher, id).summary.status == :sent_back
  })
}
