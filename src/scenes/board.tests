import test_tabs { css }
import server/scenarios
import ../../share/streets { street }
import ../helpers/accounts { joined, signed_in }
import ../helpers/puzzles { answer, loose, rival, worded, wrong }
import ../helpers/requests { accept_puzzle, published, tried, withdraw_puzzle }
import ../helpers/screens { board_rows }
import ../main { play }
import ../testing
import ../writing

test "the board counts puzzles, leaving out misses, giving up and withdrawals"
    with scenarios, test_tabs {
  play(() => {
    (ann, bo, cy) = (joined("Ann"), joined("Bo"), joined("Cy"))
    (in_book, gone) = (published(ann), published(ann, solution: rival()))
    third = street("cleo cat, ben dog, ada fish")
    vague = ann.send(Server.writing.publish(worded(["ada owns fish"]), third))
    _ = (tried(bo, in_book, answer()), tried(bo, gone, rival()), tried(bo, vague, third))
    _ = (tried(bo, vague, rival()), tried(bo, vague, street("ada fish, ben dog, cleo cat")))
    _ = tried(cy, in_book, wrong())
    cy.send(Server.testing.give_up(in_book))
    accept_puzzle(signed_in("admin"), in_book, worded(loose))
    withdraw_puzzle(ann, gone)

    tab = ann.open_tab("/board")
    expect tab.texts(css("thead th")) == ["Pupil", "Solved", "Challenged", "Written", "In the book"]
    expect board_rows(tab) == ["A Ann 0 0 2 1", "B Bo 2 1 0 0"]
  })
}
