// Compares a double click on each button with the separate clicks that it should count as.
import test_tabs { BrowserTab, open_tab }
import ./rules/geometry { Point }
import ./studio/sketchbook { sketch_on }
import ./testing/hangings { buoy, muddle }
import ./testing/painter { make_your_own }
import ./testing/player { press_all }
import ./testing/saves { Save, read_save, save_draft, save_elsewhere }

with test_tabs

type Situation =
  | fresh
  | piece_chosen
  | partly_undone
  | one_too_many
  | muddled
  | two_finished
  | drafted

// Each button, when it's pressed, and how many clicks a double click on it stands for.
const buttons: List<(Text, Situation, Int)> = [
  ("Hang", :piece_chosen, 1),
  ("Put back", :partly_undone, 1),
  ("Turn left", :piece_chosen, 2),
  ("Turn right", :piece_chosen, 2),
  ("Undo", :partly_undone, 2),
  ("Redo", :partly_undone, 2),
  ("Start over", :partly_undone, 1),
  ("Hint", :fresh, 1),
  ("Take it down", :one_too_many, 1),
  ("Take them down", :muddled, 1),
  ("Next sketch", :two_finished, 1),
  ("Paint it", :drafted, 1),
  ("Turn the sound off", :fresh, 1),
  ("Sketchbook", :fresh, 1),
  ("How to play", :fresh, 1),
]

fn tab_in(situation: Situation, browser: Str) -> BrowserTab {
  tab = open_tab("/", browser: browser)
  tab.set_frame_rate(4)
  match situation {
    :fresh => {}
    :piece_chosen => tab.press("n")
    :partly_undone => press_all(tab, "n h e e e e ctrl+z ctrl+z")
    :one_too_many => {
      var poses = sketch_on(0).pieces.map(it => it.pose)
      for edit pose in poses { pose.place = pose.place else Point { x: -130, y: -13 } }
      save_elsewhere(tab, 0, poses)
    }
    :muddled => save_elsewhere(tab, 0, muddle())
    :drafted => {
      save_draft(tab, buoy())
      make_your_own(tab)
      tab.type("Title", "Buoy")
    }
    :two_finished => for page in [1, 0] {
      save_elsewhere(tab, page, sketch_on(page).pieces.map(it => it.pose))
    }
  }

  tab
}

fn outcome(tab: BrowserTab) -> (Text, Save, Text?) {
  (tab.screen(), read_save(tab), tab.stored(:local, "sound"))
}

test "a double click counts twice on a button that takes a step, and otherwise once" {
  set_time_limit(120s)
  (label, situation, clicks) = each(buttons)
  (quick, slow) = (tab_in(situation, "quick"), tab_in(situation, "slow"))
  quick.double_click(label)
  for _ in 0..clicks {
    before = outcome(slow)
    slow.click(label)
    expect outcome(slow) != before
  }

  expect outcome(quick) == outcome(slow)
}
