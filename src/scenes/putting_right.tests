// A refusal goes once what it's about has changed.
import test_tabs { BrowserTab, css }
import server/scenarios { becomes_true, wait }
import ../helpers/accounts { joined }
import ../helpers/clubs { solved_puzzle, SolvedPuzzle }
import ../helpers/puzzles { answer, clues_of, loose, rival, tight, wrong }
import ../helpers/requests { published, repair_clues, tried }
import ../helpers/screens { add_clue, fill_in, write_puzzle }
import ../main { play }
import ../testing

fn refusals(tab: BrowserTab) -> List<Text> { tab.texts(css(".form-error")) }

test "a repair's refusal goes as soon as a clue is added" with scenarios, test_tabs {
  play(() => {
    SolvedPuzzle { id, ann, .. } = solved_puzzle(clues: tight)
    tab = ann.open_tab("/puzzles/{id}/repair")
    for number in reverse 1..=4 { tab.click("Remove clue {number}") }
    tab.click("Save changes")
    expect refusals(tab) == ["Add at least one clue."]
    add_clue(tab, "ben owns dog")
    expect refusals(tab).is_empty()
    tab.click("Save changes")
    expect tab.is_visible("By Ann · Revision 2")
  })
}

test "a new puzzle's refusal goes as soon as the clues or the answer change"
    with scenarios, test_tabs {
  play(() => {
    tab = joined("Bo").open_tab("/write")
    tab.type("Title", "Dog Days")
    fill_in(tab, answer())
    tab.click("Publish for testing")
    expect refusals(tab) == ["Add at least one clue."]
    add_clue(tab, "ben owns dog")
    expect refusals(tab).is_empty()

    fill_in(tab, rival())
    tab.click("Publish for testing")
    expect refusals(tab) == ["“Ben owns the dog.” isn't true of your answer."]
    fill_in(tab, answer())
    expect refusals(tab).is_empty()
    tab.click("Publish for testing")
    expect tab.is_visible("By Bo · Revision 1")
  })
}

test "a refusal is scrolled into view, and doesn't come back when a change is undone"
    with scenarios, test_tabs {
  play(() => {
    ann = joined("Ann")
    tab = ann.open_tab("/puzzles/{published(ann)}/repair")
    tab.resize(1280, 400)
    for _ in loose { tab.click("Remove clue 1") }
    tab.press_in("Title", "enter")
    box = tab.bounding_box(css(".form-error"))
    expect 0.0 < box.y and (box.y + box.height).floor() <= 400.0

    add_clue(tab, "ben owns dog")
    tab.click("Remove clue 1")
    expect refusals(tab).is_empty()
  })
}

test "a refusal goes at the next press, even one that a field stops" with scenarios, test_tabs {
  play(() => {
    ann = joined("Ann")
    tab = ann.open_tab("/puzzles/{published(ann)}/repair")
    for _ in loose { tab.click("Remove clue 1") }
    tab.click("Save changes")
    tab.type("Title", "t".repeat(61))
    expect refusals(tab) == ["Add at least one clue."]
    tab.click("Save changes")
    expect refusals(tab).is_empty() and tab.is_visible("Enter a title of up to 60 characters.")
  })
}

test "a refusal that comes after its street has changed isn't shown" with scenarios, test_tabs {
  play(() => {
    (ann, bo) = (joined("Ann"), joined("Bo"))
    id = published(ann)
    bo.send(Server.testing.give_up(id))
    tab = bo.open_tab("/puzzles/{id}")
    fill_in(tab, answer())
    tab.set_network(:late_request(5s))
    tab.click("Check my answer")
    tab.type("Pet in the red house", "cat")
    wait(20s)
    expect refusals(tab).is_empty()
  })
}

// ## Each refusal, and each change

table Mistake    | words: Str {
  no_clues       | "Add at least one clue."
  false_clue     | "isn't true of your answer."
  empty_house    | "in every house first."
  used_answer    | "already published a puzzle with this answer."
  extra_revision | "up to 100 revisions."
  seen_answer    | "already seen the author's answer."
  copied         | "already found that one."
}

type Part = title | clues | street

table is_about(mistake: Mistake, part: Part) -> Bool {
  _ | :title => false
  :empty_house or :used_answer or :seen_answer | :clues => false
  _ | _      => true
}

fn change(tab: BrowserTab, part: Part) {
  match part {
    :title => tab.type("Title", "Fish Tale")
    :clues if tab.is_visible("Remove clue 1") => tab.click("Remove clue 1")
    :clues => add_clue(tab, "ben owns dog")
    :street => tab.type("Neighbor in the red house", "cleo")
  }
}

// Presses the button twice, since a refusal that's repeated has to be shown once.
fn check_refusal(tab: BrowserTab, button: Str, mistake: Mistake, part: Part, make_change: fn()) {
  for _ in 0..2 { tab.click(button) }
  wait(20s)
  shown = refusals(tab)
  expect shown.size == 1 and shown[0].contains(mistake.words)
  make_change()
  expect refusals(tab) == if is_about(mistake, part) { [] } else { shown }
}

test "when writing, a refusal stays just until what it's about changes" with scenarios, test_tabs {
  set_time_limit(120s)
  mistake = each<Mistake>(:no_clues, :false_clue, :empty_house, :used_answer)
  part = each<Part>(:title, :clues, :street)
  play(() => {
    ann = joined("Ann")
    tab = ann.open_tab("/write")
    write_puzzle(tab)
    match mistake {
      :no_clues => for _ in loose { tab.click("Remove clue 1") }
      :false_clue => fill_in(tab, wrong())
      :empty_house => tab.click("4 houses")
      else => _ = published(ann)
    }

    check_refusal(tab, "Publish for testing", mistake, part, () => change(tab, part))
  })
}

test "when repairing, a refusal stays just until the clues change" with scenarios, test_tabs {
  set_time_limit(120s)
  (mistake, part) = (each<Mistake>(:no_clues, :extra_revision), each<Part>(:title, :clues))
  play(() => {
    ann = joined("Ann")
    id = published(ann)
    if mistake == :extra_revision {
      for revision in 2..=100 {
        repair_clues(ann, id, clues_of(revision - 1), clues_of(revision))
      }
    }

    tab = ann.open_tab("/puzzles/{id}/repair")
    for _ in loose { tab.click("Remove clue 1") }
    check_refusal(tab, "Save changes", mistake, part, () => change(tab, part))
  })
}

test "when solving, a refusal stays just until what it's about changes" with scenarios, test_tabs {
  set_time_limit(120s)
  (mistake, part) =
    (each<Mistake>(:empty_house, :seen_answer, :copied), each<Part>(:clues, :street))
  play(() => {
    (ann, bo) = (joined("Ann"), joined("Bo"))
    id = published(ann)
    _ = tried(joined("Cy"), id, rival())
    bo.send(Server.testing.give_up(id))
    tab = bo.open_tab("/puzzles/{id}")
    if mistake != :empty_house {
      fill_in(tab, if mistake == :copied { rival() } else { answer() })
    }

    check_refusal(tab, "Check my answer", mistake, part, () => {
      if part == :street { return change(tab, part) }
      repair_clues(ann, id, loose, tight)
      expect becomes_true(15s, () => tab.is_visible("By Ann · Revision 2"))
    })
  })
}
