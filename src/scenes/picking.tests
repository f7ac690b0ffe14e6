// Filling in a street by keyboard. On a closed select, each press of an arrow key is a choice.
import test_tabs
import server/scenarios
import ../helpers/accounts { joined }
import ../helpers/requests { published }
import ../helpers/screens { picked, selects }
import ../main { play }

test "passing over someone with the arrow keys leaves them in their house"
    with scenarios, test_tabs {
  play(() => {
    tab = joined("Bo").open_tab("/puzzles/{published(joined("Ann"))}")
    for i, select in selects {
      for _ in 0..=i / 2 { tab.press_in(select, "down") }
    }

    expect picked(tab) == ["ada", "cat", "ben", "dog", "cleo", "fish"]
  })
}

type SelectNumber = Int where 0 <= it < selects.size
type Presses = Int where 0 <= it <= 3
data Move { at: SelectNumber, downs: Presses, ups: Presses }

test "however an option is reached, just that house and its old one change" (
  is_writing: Bool,
  moves: [Move; 8],
) with scenarios, test_tabs {
  set_time_limit(120s)
  play(() => {
    address: Text = if is_writing { "/write" } else { "/puzzles/{published(joined("Ann"))}" }
    tab = joined("Bo").open_tab(address)
    var expected = picked(tab)
    for move in moves {
      tab.focus("Workshop")
      for _ in 0..move.downs { tab.press_in(selects[move.at], "down") }
      for _ in 0..move.ups { tab.press_in(selects[move.at], "up") }

      shown = picked(tab)
      chosen = shown[move.at]
      if chosen != "" and expected.find(chosen) is some(from) { expected.swap(from, move.at) }
      expected[move.at] = chosen
      expect shown == expected
    }
  })
}
