// Filling in a street by keyboard. On a closed select, each press of an arrow key is a choice.
import test_tabs { BrowserTab }
import server/scenarios
import ../../share/streets { House }
import ../account { joined }
import ../main { play }
import ../writing { published }

const selects: List<Text> = House.all[..3].flat_map(house => {
  ["Neighbor in the {house.name} house", "Pet in the {house.name} house"]
})

pub fn picked(tab: BrowserTab) -> List<Text> { selects.map(it => tab.value(it)) }

test "passing over someone with the arrow keys leaves them in their house"
    with scenarios, test_tabs {
  play(() => {
    tab = joined("Bo").open_tab("/puzzles/{published(joined("Ann"))}")
    for i, select in selects {
      for _ in 0..=i / 2 { tab.press_in(select, "down") }
    }

    expect picked(tab) == ["ada", "cat", "ben", "dog", "cleo", "fish"]
  })
}
