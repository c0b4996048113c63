// Players' browsers hold saves in just this form, so it's written out without the page's help.
import test_tabs
import ../testing/painter { make_your_own, your_own }
import ../testing/player { hung_count, mismatch, open_game, open_sketch, title }
import ../testing/saves { Saves, load_with }

with test_tabs

fn picture(name: Str) -> Text {
  `{"title":"`
    + name
    + `","handful":0,"poses":[{"place":{"x":0,"y":100},"turn":0},`
    + `{"turn":0},{"turn":0},{"turn":0},{"place":{"x":0,"y":50},"turn":3},`
    + `{"place":{"x":0,"y":-150},"turn":6}]}`
}

// The muddle was hung, Mine was painted, Bell's link and Buoy's were followed, and a piece was
// hung.
fn written_out() -> Saves {
  muddle = `[{"place":{"x":5,"y":132},"turn":0},{"turn":21},{"place":{"x":-130,"y":-20},"turn":0},`
    + `{"place":{"x":0,"y":-200},"turn":0},{"place":{"x":-70,"y":200},"turn":0},{"turn":19}]`
  drafted = `[{"place":{"x":0,"y":100},"turn":0},{"turn":21},{"turn":4},{"turn":22},`
    + `{"place":{"x":0,"y":50},"turn":3},{"place":{"x":0,"y":-150},"turn":6}]`
  one_hung =
    `[{"place":{"x":0,"y":0},"turn":2},{"turn":21},{"turn":4},{"turn":22},{"turn":3},{"turn":19}]`

  var all = Saves()
  all["suncatcher"] = `{"open_page":0,"hangings":[{"page":0,"poses":`
    + muddle
    + `}],"open_instead":{"own":`
    + picture("Mine")
    + "}}"
  all["suncatcher-drafts"] = "[\n" + `{"handful":0,"title":"Mine","poses":` + drafted + "}\n]"
  all["suncatcher-own"] = "[\n" + `{"picture":` + picture("Mine") + `,"poses":` + drafted + "}\n]"
  all["suncatcher-link/001803891601000-610f3b81-456e-4bf4-b78e-cfb1a4e904f1"] =
    `{"picture":` + picture("Bell") + `,"poses":[]}`
  all["suncatcher-link/001803891602000-30cb5d4c-1c1c-481a-9a37-62f7220c8db7"] =
    `{"picture":` + picture("Buoy") + `,"poses":` + one_hung + "}"
  all["suncatcher-was-opened"] = `{"time":1803891602000,"picture":` + picture("Buoy") + "}"
  all
}

test "every kind of save that a player may already have opens as it was left" {
  set_time_limit(120s)
  tab = open_game()
  load_with(tab, written_out())
  expect title(tab) == "Buoy 6 pieces, 3 spare" and hung_count(tab) == 1
  expect your_own(tab) == ["Buoy 0 of 4 spots", "Bell 6 pieces", "Mine ✓ Finished"]
  open_sketch(tab, "First Boat")
  expect mismatch(tab) == 168
  make_your_own(tab)
  expect tab.value("Title") == "Mine" and hung_count(tab) == 3
}
