// On a phone, the knob is large beside a small piece.
import math { tau }
import test_tabs { BrowserTab }
import ./rules/light { Piece, Pose }
import ./studio/sketchbook { sketch_on }
import ./testing/hangings { hung_at }
import ./testing/player {
  at, color_in_room, is_about, open_phone, open_sketch, pixel, stage_in, swipe, turn,
}
import ./testing/saves { read_save, save_elsewhere }

with test_tabs

const trawler = 2
const bead = 9

fn choose_bead(width: Int, height: Int) -> BrowserTab {
  tab = open_phone(width, height)
  open_sketch(tab, "The Trawler")
  tab.type("Piece", "thin blue bead")
  tab
}

fn bead_pose(tab: BrowserTab) -> Pose? { (try read_save(tab).poses_on(trawler))[bead] }

test "a finger that's just off the middle of a small chosen piece drags it" {
  set_time_limit(120s)
  (width, height) = each((390, 664), (360, 640))
  tab = choose_bead(width, height)
  tab.tap("Hang")
  expect bead_pose(tab) == hung_at(0, 0, turn: 21)
  from = pixel(tab, at(0, 0)) + at(2, 0)
  swipe(tab, from, from + at(0, -50))
  expect bead_pose(tab) == hung_at(0, -137, turn: 21) and turn(tab) == "315°"
  tab.tap("Undo")
  expect bead_pose(tab) == hung_at(0, 0, turn: 21)
}

test "at the bottom of the hoop, a small piece shows, is dragged by its middle and still turns" {
  set_time_limit(120s)
  tab = choose_bead(390, 664)
  var poses = sketch_on(trawler).pieces.map(_ => Pose {})
  poses[bead] = hung_at(0, 260, turn: 6)
  save_elsewhere(tab, trawler, poses)
  expect is_about(color_in_room(tab, at(0, 260)), 131, 199, 235, 24)
  from = pixel(tab, at(0, 260))
  swipe(tab, from, from + at(50, -50))
  moved = hung_at(137, 123, turn: 6)
  expect bead_pose(tab) == moved

  middle = pixel(tab, at(137, 123))
  piece = Piece { ..sketch_on(trawler).pieces[bead], pose: moved }
  place = Knob.of(piece, stage_in(tab))?.middle else panic("it's hung")
  expect is_about(color_in_room(tab, place), 23, 112, 122, 4)
  knob = pixel(tab, place)
  swipe(tab, knob, middle + (knob - middle).rotated(tau / 4.0))
  expect bead_pose(tab) == hung_at(137, 123, turn: 12) and turn(tab) == "180°"
}
