// Unfinished work is still there when its pupil comes back to it.
import test_tabs { BrowserTab, css }
import server/scenarios { wait }
import ../helpers/accounts { joined }
import ../helpers/puzzles { rival, wrong }
import ../helpers/requests { published, tried }
import ../helpers/screens {
  add_clue, cross_out_fish, crossed_out_count, fill_in, picked, write_puzzle,
}
import ../main { play }

test "a solver's street and scratchpad last through a reload, for just that puzzle"
    with scenarios, test_tabs {
  play(() => {
    ann = joined("Ann")
    tab = joined("Bo").open_tab("/puzzles/{published(ann)}")
    fill_in(tab, wrong())
    cross_out_fish(tab)
    tab.reload()
    expect picked(tab) == ["ben", "dog", "ada", "cat", "cleo", "fish"]
    expect crossed_out_count(tab) == 1

    for other_id in [published(ann, solution: rival()), published(joined("Cy"))] {
      tab.visit("/puzzles/{other_id}")
      expect picked(tab).all(it => it == "") and crossed_out_count(tab) == 0
    }
  })
}

type Job = writing | repairing | solving | solving_again
type Break = reload | back | closed_tab

// What has been entered, on any of those screens.
fn work_in(tab: BrowserTab, job: Job) -> List<Text> {
  clues = tab.texts(css("form .clues li"))
  match job {
    :writing => [tab.value("Title")] + picked(tab) + clues
    :repairing => [tab.value("Title")] + clues
    :solving | :solving_again => picked(tab) + ["{crossed_out_count(tab)}"]
  }
}

test "each kind of unfinished work lasts through each kind of break" with scenarios, test_tabs {
  set_time_limit(120s)
  (job, pause) = (Job.all[each(0..Job.all.size)], Break.all[each(0..Break.all.size)])
  play(() => {
    bo = joined("Bo")
    (mine, anns) = (published(bo), published(joined("Ann")))
    if job == :solving_again { _ = tried(bo, anns, rival()) }
    address: Text = match job {
      :writing => "/write"
      :repairing => "/puzzles/{mine}/repair"
      :solving | :solving_again => "/puzzles/{anns}"
    }

    var tab = bo.open_tab(address)
    match job {
      :writing => write_puzzle(tab)
      :repairing => add_clue(tab, "ben owns dog")
      :solving | :solving_again => {
        tab.type("Pet in the red house", "fish")
        cross_out_fish(tab)
      }
    }

    work = work_in(tab, job)
    wait(2s)  // for any draft to be saved
    match pause {
      :reload => tab.reload()
      :back => {
        tab.click("Workshop")
        tab.back()
      }
      :closed_tab => {
        tab.close()
        tab = bo.open_tab(address)
      }
    }

    expect work_in(tab, job) == work
  })
}
