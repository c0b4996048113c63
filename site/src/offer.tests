// The offer to take down several pieces at once.
import test_tabs { BrowserTab, css, wait }
import ./rules/geometry { Point }
import ./rules/light { Pose }
import ./studio/picture { Picture }
import ./testing/hangings { buoy, hung_at, muddle }
import ./testing/painter { make_your_own, tab_with_painted }
import ./testing/player {
  Ring, advice, at, carry, drag, hung_count, mismatch, offer, open_game, place, ring_on,
  turn_upright,
}
import ./testing/referee { without }
import ./testing/saves { read_save, save_draft, save_elsewhere, saved_place, saved_sketches }

with test_tabs

fn open_muddle() -> BrowserTab {
  tab = open_game()
  save_elsewhere(tab, 0, muddle())
  tab
}

fn saved_poses(tab: BrowserTab) -> List<Pose>? { read_save(tab).poses_on(0) }

// The rings on the hung pieces, in the handful's order.
fn rings(tab: BrowserTab, poses: [Pose]) -> List<Ring> {
  var found = List<Ring>()
  for index, pose in poses {
    if pose.place is not none { found.push(ring_on(tab, index, pose)) }
  }

  found
}

test "the strays go in one move, and the good glass stays" {
  set_time_limit(120s)
  tab = open_muddle()
  expect mismatch(tab) == 168
  expect advice(tab) == "Take down the thin brown pebble, and the mismatch falls to 150."
  expect offer(tab) == "Or take down 3 pieces, for a mismatch of 134."
  expect rings(tab, muddle()) == [:no_ring, :thin_ring, :thin_ring, :bold_ring]

  tab.click("Take them down")
  expect mismatch(tab) == 134 and tab.is_visible("Hint") and offer(tab) == ""
  expect saved_poses(tab) == [hung_at(5, 132)] + List.filled(5, Pose {})
  tab.click("Undo")
  expect mismatch(tab) == 168 and saved_poses(tab) == muddle() and tab.is_disabled("Undo")
  tab.click("Redo")
  expect mismatch(tab) == 134
  tab.reload()
  expect mismatch(tab) == 134 and hung_count(tab) == 1
}

test "the offer shrinks as the advice is followed, and isn't made for one piece" {
  tab = open_muddle()
  tab.click("Take it down")
  expect mismatch(tab) == 150
  expect advice(tab) == "Take down the thick brown shard, and the mismatch falls to 136."
  expect offer(tab) == "Or take down 2 pieces, for a mismatch of 134."
  tab.click("Take it down")
  expect mismatch(tab) == 136
  expect advice(tab) == "Take down the thin green wedge, and the mismatch falls to 134."
  expect offer(tab) == "" and not tab.is_visible("Take them down")
  expect tab.is_focused("Take it down")
}

test "a spare that does no harm stays up, and a double click counts once" {
  set_time_limit(120s)
  tab = open_muddle()
  place(tab, "thin blue wedge", -220, 110)
  expect mismatch(tab) == 168 and offer(tab) == "Or take down 3 pieces, for a mismatch of 134."
  drag(tab, at(-220, 110), at(180, 140))
  expect mismatch(tab) == 164 and offer(tab) == "Or take down 3 pieces, for a mismatch of 130."
  expect ring_on(tab, 5, hung_at(180, 140)) == :no_ring

  tab.double_click("Take them down")
  expect saved_poses(tab) == [hung_at(5, 132)] + List.filled(4, Pose {}) + [hung_at(180, 140)]
  expect mismatch(tab) == 130 and tab.count(css(".toast")) == 0
  tab.click("Undo")
  expect mismatch(tab) == 164
}

test "the offer follows a piece in hand, and lets go of it first" {
  set_time_limit(120s)
  tab = open_muddle()
  carry(tab, at(-70, 200), at(156, -130))
  expect mismatch(tab) == 132
  expect advice(tab) == "Take down the thick brown shard, and the mismatch falls to 118."
  expect offer(tab) == "Or take down 2 pieces, for a mismatch of 116."
  expect rings(tab, muddle()[..4] + [hung_at(156, -130)])
    == [:no_ring, :bold_ring, :thin_ring, :no_ring]

  tab.press_in("Take them down", each("enter", "space"))
  tab.pointer_up()
  expect mismatch(tab) == 116
  expect saved_poses(tab)
    == [hung_at(5, 132), Pose {}, Pose {}, Pose {}, hung_at(156, -130), Pose {}]

  // The button that had the focus has gone, and the keys still work.
  tab.press("ctrl+z")
  expect mismatch(tab) == 132 and saved_place(tab, "thin brown pebble") == Point { x: 156, y: -130 }
  tab.press("left")
  expect saved_place(tab, "thin brown pebble") == Point { x: 146, y: -130 }
}

test "a stray that's in hand goes too, with its turn, and Undo hangs it where it was held" {
  set_time_limit(120s)
  tab = open_muddle()
  carry(tab, at(-70, 200), at(-60, 210))
  tab.press("e")
  tab.press_in("Take them down", "enter")
  tab.pointer_up()
  expect saved_poses(tab) == [hung_at(5, 132), Pose {}, Pose {}, Pose {}, Pose { turn: 1 }, Pose {}]
  tab.click("Undo")
  expect saved_poses(tab) == muddle()[..4] + [hung_at(-60, 210, turn: 1), Pose {}]
}

test "an offer that another tab has overtaken takes nothing down" {
  tab = open_muddle()
  newer = without(muddle(), [4])
  save_elsewhere(tab, 0, newer, is_heard: false)
  tab.click("Take them down")
  expect mismatch(tab) == 150 and saved_poses(tab) == newer
}

fn cluttered_buoy() -> Picture {
  var picture = buoy()
  picture.poses[1] = hung_at(0, -180)
  picture.poses[3] = hung_at(-60, 160)
  picture
}

test "on a sketch of your own, the offer can bring the sun out" {
  set_time_limit(120s)
  tab = tab_with_painted(["Buoy"])

  // While the sun is out, the first spare lies at the right of the sill.
  tab.type("Piece", "thick frosted wedge")
  turn_upright(tab)
  drag(tab, at(260, 300), at(0, -180))
  place(tab, "thin green wedge", -60, 160)
  expect mismatch(tab) == 20
  expect advice(tab) == "Take down the thin green wedge, and the mismatch falls to 6."
  expect offer(tab) == "Or take down 2 pieces, for a mismatch of 0."
  expect rings(tab, cluttered_buoy().poses)
    == [:no_ring, :thin_ring, :bold_ring, :no_ring, :no_ring]
  if each(false, true) { tab.double_click("Take them down") } else { tab.click("Take them down") }
  wait(1s)
  expect tab.downloads().is_empty()
  expect advice(tab) == "Every spot matches, and the sun is out." and offer(tab) == ""
  expect saved_sketches(tab)[0].poses == buoy().poses
}

test "a draft has no offer, and no red ring" {
  set_time_limit(120s)
  tab = open_game()
  save_draft(tab, cluttered_buoy())
  make_your_own(tab)
  expect hung_count(tab) == 5
  expect tab.count(css("#offer")) == 0 and not tab.is_visible("Take them down")
  expect rings(tab, cluttered_buoy().poses).all(ring => ring == :no_ring)
}
