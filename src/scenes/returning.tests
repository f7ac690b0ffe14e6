// Unfinished work is still there when its pupil comes back to it.
import test_tabs { BrowserTab, css }
import server/scenarios { wait }
import ../account { joined }
import ../main { play }
import ../writing { published, wrong }
import ./picking { picked }
import ./solving { fill_in }

pub fn cross_out_fish(tab: BrowserTab) {
  tab.click("Scratchpad: cross out what can't be true")
  tab.click(css(".pad .paint-red button", text: "fish"))
}

pub fn crossed_out_count(tab: BrowserTab) -> Int {
  if not tab.is_visible(css(".pad")) { tab.click("Scratchpad: cross out what can't be true") }
  tab.count(css(".pad [aria-pressed=true]"))
}

test "a solver's street and scratchpad last through a reload, for just that puzzle"
    with scenarios, test_tabs {
  play(() => {
    ann = joined("Ann")
    tab = joined("Bo").open_tab("/puzzles/{published(ann)}")
    fill_in(tab, wrong())
    cross_out_fish(tab)
    tab.reload()
    expect picked(tab) == ["ben", "dog", "ada", "cat", "cleo", "fish"]
    expect crossed_out_count(tab) == 1

    tab.visit("/puzzles/{published(ann)}")
    expect picked(tab).all(it => it == "") and crossed_out_count(tab) == 0
  })
}
