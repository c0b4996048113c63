// Shuffles good hangings in among damaged ones, and expects the page to keep just the good ones.
import json
import random { Rng }
import test_tabs { BrowserTab, open_blank_tab }
import ../rules/geometry { Point }
import ../rules/light { Pose }
import ../studio/sketchbook { sketch_on }
import ../testing/player { hang_one, hung_count, open_sketch }
import ../testing/referee { expect_shown }
import ../testing/saves { SavedHanging, read_save }

with test_tabs

fn good_hanging(page: Int, edit rng: Rng) -> SavedHanging {
  poses = sketch_on(page).pieces.map(_ => Pose {
    place: Point { x: rng.between(-180, 180), y: rng.between(-180, 180) },
    turn: rng.below(24),
  })

  SavedHanging { page, poses }
}

// Each of these is JSON, and is wrong for every field of a save.
const wrong_values: List<Text> = [
  "true",
  "0.5",
  "1e999",
  "99999999999999999999",
  `"1"`,
  `"\ud800"`,
  `{"x":0,"x":0,"turn":0,"turn":0}`,
  "[".repeat(200) + "]".repeat(200),
]

// The Lighthouse's hanging, with each part of it damaged in each way. It has nine pieces.
fn bad_hangings() -> List<Text> {
  hung = `{"place":{"x":0,"y":0},"turn":0}`
  with_pose = `{"page":1,"poses":[?` + ",{hung}".repeat(8) + "]}"
  with_page = with_pose.replace("?", hung).replace(`"page":1`, `"page":?`)
  with_turn = with_pose.replace("?", `{"turn":?}`)
  forms: List<Text> = [
    "?",
    `{"page":1,"poses":?}`,
    with_page,
    with_pose,
    with_turn,
    with_pose.replace("?", `{"place":?}`),
    with_pose.replace("?", `{"place":{"x":?,"y":0}}`),
  ]

  var bad: List<Text> = ["null", `{}`, `{"page":1}`, `{"page":1,"poses":[` + hung + "]}"]
  for form in forms { bad += wrong_values.map(value => form.replace("?", value)) }
  bad += ["-1", "371"].map(page => with_page.replace("?", page))
  bad + ["-1", "24"].map(turn => with_turn.replace("?", turn))
}

type Source = this_tab | other_tab | other_tab_unheard | earlier_version

fn tab_with(text: Str, source: Source) -> BrowserTab {
  tab = open_blank_tab()
  tab.set_frame_rate(4)
  if source == :earlier_version { tab.store(:local, "suncatcher", text) }
  tab.visit("/")
  if source != :earlier_version {
    tab.store(:unsent, "suncatcher", text, is_heard: source == :other_tab)
  }

  if source == :this_tab { tab.reload() }
  tab
}

test "no damage to the rest of a save loses a readable hanging, wherever the save comes from" {
  set_time_limit(120s)
  source = each(Source.all)
  var rng = random.new(Int(source))
  good = [0, 2, rng.between(6, 369), 370].map(page => good_hanging(page, edit rng))
  var hangings = good.map(it => json.encode(it)) + bad_hangings()
  rng.shuffle(edit hangings)

  // Nor may a bad hanging hide a good one of the same sketch.
  hangings.insert(0, `{"page":0,"poses":[{"turn":99}]},{"page":0,"poses":[]}`)
  open_page = wrong_values[rng.below(wrong_values.size)]
  tab = tab_with(`{"open_page":` + open_page + `,"hangings":[` + hangings.join(",") + "]}", source)
  if source != :other_tab_unheard { expect_shown(tab, sketch_on(0), good[0].poses) }

  open_sketch(tab, "The Lighthouse")
  expect hung_count(tab) == 0
  hang_one(tab)
  tab.reload()
  expect hung_count(tab) == 1
  save = read_save(tab)
  for hanging in good { expect save.hangings.has(hanging) }
  open_sketch(tab, "First Boat")
  expect_shown(tab, sketch_on(0), good[0].poses)
}
