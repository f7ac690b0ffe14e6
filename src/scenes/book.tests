// What's in the book, its numbers, and the answers at its back.
import calls { Edit }
import test_tabs { BrowserTab, css }
import server/scenarios { becomes_true, kill, start }
import ../../share/streets { street, Street }
import ../../share/wording { Wording }
import ../board
import ../helpers/accounts { invited, joined, signed_in }
import ../helpers/clubs { cat_first, small_book, SmallBook, solved_puzzle, SolvedPuzzle }
import ../helpers/puzzles { answer, loose, rival, tight, worded }
import ../helpers/requests {
  accept_puzzle, published, send_back_puzzle, sheet_for, tried, withdraw_puzzle,
}
import ../helpers/screens { drawn }
import ../main { play }
import ../testing
import ../writing

const street_a = "red Ben dog, yellow Ada fish, green Cleo cat"
const street_b = "red Ben cat, yellow Ada fish, green Cleo dog"

fn headings(tab: BrowserTab) -> List<Text> { tab.texts(css("main h2")) }

// Gives each entry's words, and then its street.
fn entries(tab: BrowserTab) -> List<Text> {
  List.filled_by(tab.count(css(".book-answer")), i => {
    entry = ".book-answer:nth-child({i + 1})"
    (tab.texts(css("{entry} h3, {entry} p")) + drawn(tab, entry)).join(", ")
  })
}

test "the book has an accepted puzzle until it's challenged" with scenarios, test_tabs {
  play(() => {
    (ann, bo) = (joined("Ann"), joined("Bo"))
    id = published(ann)
    only_ready = published(ann, title: "Only Ready", solution: rival())
    _ = (tried(bo, id, answer()), tried(bo, only_ready, rival()))
    accept_puzzle(signed_in("admin"), id, worded(loose))
    tab = ann.open_tab("/book")
    expect tab.texts(css("article h2")) == ["1. Pet Parade"]
    expect tab.texts(css(".book-page .roof")) == ["red", "yellow", "green"]
      and tab.count(css(".clues li")) == 3

    _ = tried(bo, id, rival())
    expect becomes_true(
      15s,
      () => tab.is_visible("Puzzles appear here once a teacher accepts them."),
    )
  })
}

test "the book numbers its puzzles, and has their authors' answers at the back"
    with scenarios, test_tabs {
  play(() => {
    SmallBook { ann, bo, tess, parade_id, cat_id } = small_book()
    totals = tess.send(Server.board.totals())
    sheets = [parade_id, cat_id].map(id => sheet_for(tess, id))
    for reader in [tess, ann, bo] {
      tab = reader.open_tab("/book")
      expect headings(tab) == ["1. Cat First", "2. Pet Parade", "Answers"]
      expect entries(tab)
        == ["1. Cat First, By Bo, {street_b}", "2. Pet Parade, By Ann, {street_a}"]
      expect tab.texts(css(".book-page .window")).join("") == "??????"
      expect tab.count(css(".book-page .house strong")) == 0

      tab.set_printing(true)
      tab.set_printing(false)
      tab.click("Cat First")
      expect tab.address() == "/puzzles/{cat_id}"
    }

    expect tess.send(Server.board.totals()) == totals
    expect [parade_id, cat_id].map(id => sheet_for(tess, id)) == sheets
  })
}

test "the numbers follow as a puzzle leaves and returns, even with another's title"
    with scenarios, test_tabs {
  play(() => {
    SmallBook { bo, tess, cat_id, .. } = small_book()
    tab = tess.open_tab("/book")
    send_back_puzzle(tess, cat_id, cat_first(), note: "Rename it")
    expect becomes_true(15s, () => headings(tab) == ["1. Pet Parade", "Answers"])
    expect entries(tab) == ["1. Pet Parade, By Ann, {street_a}"]

    renamed = cat_first(title: "Pet Parade")
    _ = bo.send(Server.writing.repair(cat_id, Edit.of(cat_first(), renamed)))
    expect sheet_for(tess, cat_id).summary.status == :ready
    expect entries(tess.open_tab("/book")) == ["1. Pet Parade, By Ann, {street_a}"]

    accept_puzzle(tess, cat_id, renamed)
    expect becomes_true(15s, () => headings(tab) == ["1. Pet Parade", "2. Pet Parade", "Answers"])
    expect tab.texts(css(".book-page hgroup p")) == ["By Bo", "By Ann"]
    expect entries(tab) == ["1. Pet Parade, By Bo, {street_b}", "2. Pet Parade, By Ann, {street_a}"]
  })
}

test "a challenged or withdrawn puzzle has no entry, and an empty book has no answers"
    with scenarios, test_tabs {
  play(() => {
    SmallBook { bo, tess, parade_id, cat_id, .. } = small_book()
    expect tried(bo, parade_id, rival()) == :challenged
    tab = tess.open_tab("/book")
    expect headings(tab) == ["1. Cat First", "Answers"]
    expect entries(tab) == ["1. Cat First, By Bo, {street_b}"]

    withdraw_puzzle(tess, cat_id, seen: cat_first())
    expect becomes_true(
      15s,
      () => tab.is_visible("Puzzles appear here once a teacher accepts them."),
    )
    expect headings(tab).is_empty() and entries(tab).is_empty()
  })
}

fn long_street() -> Wording { worded(["elsa owns bird"], title: "Long Street") }
fn long_answer() -> Street { street("elsa bird, dev rabbit, ada cat, cleo dog, ben fish") }

test "a five-house answer fits on a phone, and the entries last through a restart"
    with scenarios, test_tabs {
  play(() => {
    SmallBook { ann, bo, tess, .. } = small_book()
    id = ann.send(Server.writing.publish(long_street(), long_answer()))
    expect entries(tess.open_tab("/book")).size == 2

    _ = tried(bo, id, long_answer())
    accept_puzzle(tess, id, long_street())
    expected: List<Text> = [
      "1. Long Street, By Ann, red Elsa bird, yellow Dev rabbit, green Ada cat, blue Cleo dog, "
        + "purple Ben fish",
      "2. Cat First, By Bo, {street_b}",
      "3. Pet Parade, By Ann, {street_a}",
    ]

    tab = tess.open_tab("/book")
    tab.resize(390, 800)
    expect entries(tab) == expected
    expect not tab.overflows_horizontally(css("html, .book-answer, .book-answer :is(ol, li, div)"))

    kill()
    start([])
    expect entries(tess.open_tab("/book")) == expected
  })
}

test "each puzzle lists its own neighbors and pets alphabetically, for any reader"
    with scenarios, test_tabs {
  play(() => {
    SolvedPuzzle { id, ann, bo, tess } = solved_puzzle(clues: tight)
    long_id = ann.send(Server.writing.publish(long_street(), long_answer()))
    expect tried(bo, long_id, long_answer()) == :solved
    accept_puzzle(tess, id, worded(tight))
    accept_puzzle(tess, long_id, long_street())
    for reader in [tess, joined("Cy")] {
      expect reader.open_tab("/book").texts(css(".book-page p.muted")) == [
        "Neighbors: Ada, Ben, Cleo, Dev, Elsa. Pets: bird, cat, dog, fish, rabbit.",
        "Neighbors: Ada, Ben, Cleo. Pets: cat, dog, fish.",
      ]
    }
  })
}

test "an author's long name doesn't push the book off a phone" with scenarios, test_tabs {
  play(() => {
    SmallBook { bo, tess, .. } = small_book()
    id = published(joined("W".repeat(60)))
    _ = tried(bo, id, answer())
    accept_puzzle(tess, id, worded(loose))
    tab = tess.open_tab("/book")
    tab.resize(390, 800)
    expect entries(tab).size == 3 and not tab.overflows_horizontally(css("html, article"))
  })
}

test "a classmate's book has no answer to a puzzle until they solve it or give up"
    with scenarios, test_tabs {
  play(() => {
    SmallBook { parade_id, cat_id, .. } = small_book()
    cy = joined("Cy")
    tab = cy.open_tab("/book")
    locked = "Solve this puzzle or give up to see its answer."
    expect headings(tab) == ["1. Cat First", "2. Pet Parade", "Answers"]
    expect entries(tab) == ["1. Cat First, By Bo, {locked}", "2. Pet Parade, By Ann, {locked}"]
    expect sheet_for(cy, cat_id).summary.my_ending is none

    expect tried(cy, parade_id, answer()) == :solved
    expect becomes_true(15s, () => tab.count(css(".book-answer .street")) == 1)
    expect entries(tab) == ["1. Cat First, By Bo, {locked}", "2. Pet Parade, By Ann, {street_a}"]

    cy.send(Server.testing.give_up(cat_id))
    expect becomes_true(15s, () => tab.count(css(".book-answer .street")) == 2)
    expect entries(tab) == ["1. Cat First, By Bo, {street_b}", "2. Pet Parade, By Ann, {street_a}"]
  })
}

test "the printed book has its authors' names, but not its reader's, or a way to sign out"
    with scenarios, test_tabs {
  play(() => {
    SolvedPuzzle { id, tess, .. } = solved_puzzle(clues: tight)
    accept_puzzle(tess, id, worded(tight))
    tab = tess.open_tab("/book")
    for is_printing in [false, true, false] {
      tab.set_printing(is_printing)
      for words in ["Sign out", "Tess", "T"] { expect tab.is_visible(words) == not is_printing }
      expect tab.is_visible("Puzzle book") and tab.is_visible("By Ann")
    }
  })
}

test "on paper, a screen is the same whichever teacher prints it" with scenarios, test_tabs {
  set_time_limit(120s)
  play(() => {
    SmallBook { tess, parade_id, .. } = small_book()
    tabs = [tess, invited("Uma", :teacher).0].map(it => it.open_tab("/"))
    for address in [Text("/book"), "/", "/board", "/account", "/puzzles/{parade_id}"] {
      for tab in tabs {
        tab.visit(address)
        tab.set_printing(true)
      }

      expect tabs[0].screen() == tabs[1].screen()
    }
  })
}
