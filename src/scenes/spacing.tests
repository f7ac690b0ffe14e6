// Spacing alone doesn't answer a send-back.
import calls { Seen }
import test_tabs { BrowserTab }
import server/scenarios { TestClient, kill, start }
import ../../share/wording { Wording }
import ../catalog { sheet_for }
import ../main { play }
import ../vetting { send_back_clues, solved_puzzle, SolvedPuzzle }
import ../writing { tight }
import ./sending_back { status, verdicts }

fn saved(reader: TestClient, id: Str) -> Wording { sheet_for(reader, id).summary.wording }

// Starts and ends on the puzzle's page. The verdict has to be the same before and after saving.
fn reword(tab: BrowserTab, title: Str, story: Str, verdict: Str) {
  tab.click("Repair clues")
  tab.type("Title", title)
  tab.type("Story (optional)", story)
  expect verdicts(tab) == [verdict]
  tab.click("Save changes")
  expect verdicts(tab) == [verdict]
  expect status(tab) == if verdict == "Stands" { "Sent back" } else { "Ready to accept" }
}

test "added spaces are saved, but don't answer a send-back" with scenarios, test_tabs {
  play(() => {
    SolvedPuzzle { id, ann, tess, .. } = solved_puzzle(clues: tight)
    send_back_clues(tess, id, tight, note: "Change the title")
    tab = ann.open_tab("/puzzles/{id}")
    for (title, story) in [
      ("Pet Parade ", ""),
      (" Pet Parade", ""),
      ("Pet  Parade", ""),
      ("Pet Parade", "\n"),
    ] {
      reword(tab, title, story, "Stands")
      wording = saved(tess, id)
      expect wording.title == title and wording.story == story
      expect tess.send(Server.vetting.accept(id, Seen.of(wording))) fails e
        and e.message.contains("send-back still stands")
    }

    reword(tab, "PetParade", "", "Answered")
    reword(tab, "Pet Parade ", "", "Stands")
    kill()
    start([])
    later = ann.open_tab("/puzzles/{id}")
    expect status(later) == "Sent back" and verdicts(later) == ["Stands"]
  })
}

test "a line break in place of a space answers a send-back" with scenarios, test_tabs {
  play(() => {
    SolvedPuzzle { id, ann, tess, .. } =
      solved_puzzle(clues: tight, story: "Three houses. Three pets.")
    tess.send(Server.vetting.send_back(id, Seen.of(saved(tess, id)), none, "Change the story"))
    tab = ann.open_tab("/puzzles/{id}")
    reword(tab, "Pet Parade", "Three houses.  Three pets.", "Stands")
    reword(tab, "Pet Parade", "Three houses.\nThree pets.", "Answered")
  })
}
