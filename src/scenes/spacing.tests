// Spacing alone doesn't answer a send-back.
import calls { Edit }
import test_tabs { BrowserTab, css }
import server/scenarios { TestClient, kill, start }
import ../../share/wording { Wording }
import ../catalog
import ../catalog
import ../helpers/clubs { solved_puzzle, SolvedPuzzle }
import ../helpers/old_data { old_member, restart_on_old_data, saved_spacing, start_on_old_data }
import ../helpers/puzzles { tight, worded }
import ../helpers/requests { accept_puzzle, send_back_puzzle, sheet_for }
import ../helpers/screens { status, verdicts }
import ../main { play }
import ../writing

fn saved(reader: TestClient, id: Str) -> Wording { sheet_for(reader, id).summary.wording }

// Starts and ends on the puzzle's page. The verdict has to be the same before and after saving.
fn reword(tab: BrowserTab, title: Str, story: Str, verdict: Str) {
  tab.click("Repair clues")
  tab.type("Title", title)
  tab.type("Story (optional)", story)
  expect verdicts(tab) == [verdict]
  tab.click("Save changes")
  expect verdicts(tab) == [verdict]
  expect status(tab) == if verdict == "Stands" { "Sent back" } else { "Ready to accept" }
}

test "added spaces are saved, but don't answer a send-back" with scenarios, test_tabs {
  play(() => {
    SolvedPuzzle { id, ann, tess, .. } = solved_puzzle(clues: tight)
    send_back_puzzle(tess, id, worded(tight), note: "Change the title")
    tab = ann.open_tab("/puzzles/{id}")
    for (title, story) in [
      ("Pet Parade ", ""),
      (" Pet Parade", ""),
      ("Pet  Parade", ""),
      ("Pet Parade", "\n"),
    ] {
      reword(tab, title, story, "Stands")
      wording = saved(tess, id)
      expect wording.title == title and wording.story == story
      expect accept_puzzle(tess, id, wording) fails e
        and e.message.contains("send-back still stands")
    }

    reword(tab, "PetParade", "", "Answered")
    reword(tab, "Pet Parade ", "", "Stands")
    kill()
    start([])
    later = ann.open_tab("/puzzles/{id}")
    expect status(later) == "Sent back" and verdicts(later) == ["Stands"]
  })
}

test "a line break in place of a space answers a send-back" with scenarios, test_tabs {
  play(() => {
    SolvedPuzzle { id, ann, tess, .. } =
      solved_puzzle(clues: tight, story: "Three houses. Three pets.")
    send_back_puzzle(tess, id, saved(tess, id), note: "Change the story")
    tab = ann.open_tab("/puzzles/{id}")
    reword(tab, "Pet Parade", "Three houses.  Three pets.", "Stands")
    reword(tab, "Pet Parade", "Three houses.\nThree pets.", "Answered")
  })
}

// Returns the lead teacher, and the ids of "Pet Parade" and "Fish Tale".
fn start_on_saved_spacing() -> (TestClient, Text, Text) {
  start_on_old_data(saved_spacing)
  teacher = old_member("admin")
  [fish, parade] = teacher.send(Server.catalog.list()) else panic("it has two puzzles")
  (teacher, parade.id, fish.id)
}

test "a puzzle that was accepted after a space stays in the book, until it's sent back anew"
    with scenarios, test_tabs {
  play(() => {
    (teacher, id, _) = start_on_saved_spacing()
    expect teacher.open_tab("/book").texts(css(".book-page h2")) == ["1. Pet Parade"]
    desk = teacher.open_tab("/puzzles/{id}")
    expect status(desk) == "Accepted" and verdicts(desk) == ["Answered"]

    send_back_puzzle(teacher, id, saved(teacher, id), note: "Really do")
    ann = old_member("Ann")
    spaced = saved(ann, id)
    _ = ann.send(Server.writing.repair(id, Edit.of(spaced, Wording { ..spaced, story: " " })))
    restart_on_old_data()
    later = ann.open_tab("/puzzles/{id}")
    expect status(later) == "Sent back" and verdicts(later) == ["Stands", "Answered"]

    // A page that's still open from an earlier release knows the two kinds by these names.
    reply = ann.post_call(Server.catalog.sheet(id))
    expect reply.contains(`"objection":{"exact_wording"`) and reply.contains(`"objection":{"words"`)
  })
}

test "a send-back that was already saved still stands, and can be canceled"
    with scenarios, test_tabs {
  play(() => {
    (teacher, _, id) = start_on_saved_spacing()
    desk = teacher.open_tab("/puzzles/{id}")
    expect status(desk) == "Sent back" and verdicts(desk) == ["Stands"]
    desk.click("Cancel send-back 1")
    desk.click("Cancel it")
    expect status(desk) == "Ready to accept" and verdicts(desk) == ["Canceled"]
  })
}
