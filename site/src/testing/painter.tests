// What the page tests do to make a picture of their own.
import test_tabs { BrowserTab, css, role }
import ./hangings { buoy }
import ./player { open_game }
import ./saves { save_draft }

pub fn make_your_own(tab: BrowserTab) {
  tab.click(role(:button, "Sketchbook"))
  tab.click("Make your own")
}

pub fn shows_figures(tab: BrowserTab) -> Bool {
  tab.count(css("#mismatch, #advice, #offer, .spots")) > 0 or tab.is_visible("Hint")
}

pub fn paint_as(tab: BrowserTab, title: Str) {
  tab.type("Title", title)
  tab.click("Paint it")
}

// A tab in which Buoy's hanging has been painted with each of these titles in turn.
pub fn tab_with_painted(titles: [Str]) -> BrowserTab {
  tab = open_game()
  save_draft(tab, buoy())
  for title in titles {
    make_your_own(tab)
    paint_as(tab, title)
  }

  tab
}

// The titles under "Your own", each with its progress.
pub fn your_own(tab: BrowserTab) -> List<Text> {
  tab.click(role(:button, "Sketchbook"))
  listed = tab.texts(css(".own .plain"))
  tab.click("Close")
  listed
}

// Leaves the sketchbook closed.
pub fn remove_sketch(tab: BrowserTab, title: Str, answer: Str = "Remove") {
  tab.click(role(:button, "Sketchbook"))
  tab.click("Remove {title}")
  tab.click(css(".confirm-buttons button", text: answer))
  tab.click("Close")
}

pub fn asked_shades(tab: BrowserTab) -> List<Text> { tab.texts(css(".spots td:nth-child(2)")) }
