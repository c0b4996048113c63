// The page on small screens.
import test_tabs { BoundingBox, BrowserTab, css, wait }
import ./rules/geometry { Point }
import ./rules/light { Pose }
import ./studio/sketchbook { sketch_on }
import ./testing/hangings { link_to, muddle }
import ./testing/painter { make_your_own, paint_as }
import ./testing/player { mismatch, offer, open_phone }
import ./testing/saves { save_elsewhere }

with test_tabs

// It has the most spots and the most glass, and so the longest figures.
const harbor = 5

fn open_harbor(width: Int, height: Int) -> BrowserTab {
  tab = open_phone(width, height)
  save_elsewhere(tab, harbor, [])
  tab.reload()
  tab
}

// Whether the selector matches something, and all that it matches is wholly on the screen.
fn fits(tab: BrowserTab, selector: Str, width: Int, height: Int) -> Bool {
  boxes = tab.bounding_boxes(css(selector))
  not boxes.is_empty()
    and boxes.all(box => box.x >= 0.0 and box.x + box.width <= F64(width))
    and boxes.all(box => box.y >= 0.0 and box.y + box.height <= F64(height))
}

fn expect_apart(boxes: [BoundingBox]) {
  for i, box in boxes { expect not boxes[..i].any(other => other.overlaps(box)) }
}

fn are_finger_sized(boxes: [BoundingBox]) -> Bool {
  boxes.all(box => box.width >= 40.0 and box.height >= 40.0)
}

const every_control = "button:not(.toast *), select, input"

// Whether a message lies over anything that the selector matches.
fn is_covered(tab: BrowserTab, selector: Str) -> Bool {
  messages = tab.bounding_boxes(css(".toast"))
  tab.bounding_boxes(css(selector)).any(box => messages.any(message => message.overlaps(box)))
}

fn ask_for_three_hints(tab: BrowserTab) {
  for _ in 0..3 {
    tab.tap("Hint")
    wait(1s)
  }
}

fn are_figures_apart(tab: BrowserTab) -> Bool {
  (total, count) = (tab.bounding_box(css("#mismatch")), tab.bounding_box(css("#matched")))
  count.x >= total.x + total.width + 8.0 or count.y >= total.y + total.height
}

test "on a narrow phone, the mismatch doesn't run into the count of spots" {
  expect are_figures_apart(open_harbor(320, 568))
}

test "at any width, the figures stay apart, and the window keeps still as they change" {
  set_time_limit(180s)
  tab = open_harbor(320, 568)
  painted = sketch_on(harbor).pieces.map(piece => piece.pose)
  heap = painted.map(_ => Pose { place: Point {} })
  spoiled = painted.map(pose => Pose { place: pose.place else Point {} })
  for width in [280, 320, 330, 340, 360, 390, 600, 880] {
    tab.resize(width, 640)
    scene = tab.bounding_box(css("#window"))
    for poses in [heap, spoiled, painted] {
      save_elsewhere(tab, harbor, poses)
      expect are_figures_apart(tab)
      expect tab.bounding_box(css("#window")) == scene
    }
  }
}

test "the window has its own size in each layout, and on each side of where that changes" {
  set_time_limit(120s)
  tab = open_harbor(865, 576)
  save_elsewhere(tab, 0, muddle())
  tab.reload()
  for ((width, height), size) in [
    ((865, 576), (497.0, 476.0)),
    ((865, 575), (344.0, 575.0)),
    ((864, 576), (343.0, 576.0)),
    ((740, 360), (271.0, 360.0)),
    ((740, 359), (244.0, 359.0)),
    ((568, 280), (162.0, 280.0)),
    ((390, 664), (390.0, 336.0)),
  ] {
    tab.resize(width, height)
    window = tab.bounding_box(css("#window"))
    expect (window.width.round(), window.height.round()) == size
  }
}

// A finger on the window drags glass, so it takes a strip beside that to scroll the page.
fn has_room_to_scroll(tab: BrowserTab, width: Int, height: Int) -> Bool {
  scene = tab.bounding_box(css("#window"))
  max(F64(width) - scene.width, F64(height) - scene.height) >= 44.0
}

test "on a phone that's held sideways, the window leaves room to scroll past it" {
  expect has_room_to_scroll(open_harbor(740, 300), 740, 300)
}

test "the window leaves room to scroll on a screen of any shape" {
  set_time_limit(180s)
  tab = open_harbor(320, 568)
  for width in [320, 568, 864, 865] {
    for height in [260, 340, 375, 700] {
      tab.resize(width, height)
      expect has_room_to_scroll(tab, width, height)
    }
  }
}

test "on a phone that's held sideways, all that's played with fits, and hints cover no button" {
  set_time_limit(120s)
  (width, height) = each((844, 390), (932, 430), (667, 375))
  tab = open_harbor(width, height)
  ask_for_three_hints(tab)

  // The window always draws the whole hoop and the table.
  for target in [".sketch", "#window", ".tools", ".guidance", "header"] {
    expect fits(tab, target, width, height)
  }

  expect tab.bounding_box(css("#window")).height == F64(height)
  messages = tab.bounding_boxes(css(".toast"))
  expect not messages.is_empty() and not tab.overflows_horizontally(css("html"))
  expect not is_covered(tab, every_control) and not is_covered(tab, "#window")

  tab.click("Sketchbook")
  expect not messages.any(message => message.overlaps(tab.bounding_box(css("dialog"))))
  tab.click("Make your own")
  for target in ["#window", ".tools", ".drafting"] { expect fits(tab, target, width, height) }
}

// Both lines and both buttons are on the screen, inside the room that's kept for them, and apart.
fn expect_offer_fits(tab: BrowserTab, width: Int, height: Int) {
  room = tab.bounding_box(css(".advice"))
  boxes = tab.bounding_boxes(css(".advice > *"))
  expect boxes.size == 4 and offer(tab) != "" and fits(tab, ".advice", width, height)
  expect_apart(boxes)
  for box in boxes {
    expect box.x + box.width <= room.x + room.width + 0.5
    expect box.y >= room.y and box.y + box.height <= room.y + room.height
  }
}

test "on a phone, the offer fits, the hoop keeps still as it goes, and a hint covers no button" {
  set_time_limit(120s)
  (width, height) = each((390, 800), (844, 390))
  tab = open_harbor(width, height)
  save_elsewhere(tab, 0, muddle())
  tab.reload()
  expect_offer_fits(tab, width, height)
  expect fits(tab, ".tools", width, height)

  scene = tab.bounding_box(css("#window"))
  tab.tap("Take them down")
  expect mismatch(tab) == 134 and tab.bounding_box(css("#window")) == scene
  tab.tap("Hint")
  wait(1s)
  expect tab.count(css(".toast")) == 1 and fits(tab, ".toast", width, height)
  expect not is_covered(tab, every_control)
}

test "on an upright phone, a run of hints covers no button, even in a dialog or a draft" {
  set_time_limit(120s)
  (width, height) = each((390, 800), (320, 568), (600, 900))
  tab = open_harbor(width, height)
  ask_for_three_hints(tab)
  expect tab.count(css(".toast")) == 3 and not is_covered(tab, every_control)
  tab.tap("Sketchbook")
  expect tab.is_visible(css("dialog")) and not tab.is_visible(css(".toast"))
  tab.click("Make your own")
  expect tab.count(css(".toast")) > 0 and not is_covered(tab, every_control)
}

test "a long offer fits on a screen of any size, and the window keeps still as it goes" {
  set_time_limit(180s)
  tab = open_harbor(320, 568)
  heap = sketch_on(harbor).pieces.map(_ => Pose { place: Point {} })
  for (width, height) in [
    (280, 653), (320, 568), (360, 640), (375, 667), (568, 320), (667, 375), (880, 700),
  ] {
    tab.resize(width, height)
    save_elsewhere(tab, harbor, heap)
    expect_offer_fits(tab, width, height)
    scene = tab.bounding_box(css("#window"))
    save_elsewhere(tab, harbor, [])
    expect offer(tab) == "" and tab.bounding_box(css("#window")) == scene
  }
}

// All that's played with is wholly on the screen, and no control is small or covers anything else.
fn expect_all_fits(tab: BrowserTab, width: Int, height: Int) {
  controls = ":is(header, .guidance, .drafting, .tools) :is(button, select, input)"
  others = "h1, .sketch, #window, .score, .advice p:not(:empty), #draft-note, #turn, #absorbs"
  control_boxes = tab.bounding_boxes(css(controls))
  expect control_boxes.size >= 11 and are_finger_sized(control_boxes)
  expect fits(tab, controls, width, height) and fits(tab, others, width, height)
  expect_apart(control_boxes + tab.bounding_boxes(css(others)))
  expect not tab.overflows_horizontally(css("html, .tools, .tools button, .advice button"))
}

test "on a short sideways phone, the muddle and every control fit, and the hoop keeps still" {
  set_time_limit(180s)
  tab = open_harbor(740, 300)
  save_elsewhere(tab, 0, muddle())
  tab.reload()
  for (width, height) in [(740, 300), (667, 331), (568, 320), (800, 280), (568, 280)] {
    tab.resize(width, height)
    expect_all_fits(tab, width, height)
    expect_offer_fits(tab, width, height)
    scene = tab.bounding_box(css("#window"))
    wait(1s)
    tab.tap("Take them down")
    expect mismatch(tab) == 134 and tab.bounding_box(css("#window")) == scene
    tab.tap("Undo")
  }
}

type Showing = long_offer | finished | hints | long_title | refusal

fn bring_up(tab: BrowserTab, showing: Showing) {
  painted = sketch_on(harbor).pieces.map(piece => piece.pose)
  match showing {
    :long_offer => save_elsewhere(tab, harbor, painted.map(_ => Pose { place: Point {} }))
    :finished => save_elsewhere(tab, harbor, painted)
    :hints => ask_for_three_hints(tab)
    :long_title => tab.visit("/" + link_to("🌊".repeat(40)))
    :refusal => {
      make_your_own(tab)
      paint_as(tab, "")
    }
  }

  // Thick brown glass has the longest figures.
  tab.type("Piece", "thick brown shard")
}

// These are the smallest screens, and those on each side of where the layout changes.
const widths = [568, 667, 864, 865, 1280]
const heights = [280, 320, 359, 360, 390, 512, 513, 575, 576, 720]

test "on any sideways screen from 568 by 280 up, all that's played with fits" {
  set_time_limit(300s)
  showing = each(Showing.all)
  tab = open_harbor(844, 390)
  bring_up(tab, showing)
  for width in widths {
    for height in heights.filter(height => height < width) {
      tab.resize(width, height)
      expect_all_fits(tab, width, height)
      if showing == :long_offer { expect_offer_fits(tab, width, height) }
      if showing == :hints and (width <= 864 or height < 576) {
        expect fits(tab, ".toast", width, height) and not is_covered(tab, every_control)
        expect are_finger_sized(tab.bounding_boxes(css(".toast button")))
      }
    }
  }
}

test "where there's room for one message, it's the latest" {
  tab = open_harbor(568, 280)
  tab.tap("Hint")
  tab.visit("/#nonsense")
  expect tab.bounding_boxes(css(".toast")).size == 1
    and tab.is_visible("That link doesn't hold a sketch.")
}
