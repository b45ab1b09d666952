import test_tabs { BrowserTab, css, open_tab }

with test_tabs

// How many separate places are at 80 dB or more.
fn hot_spots(tab: BrowserTab) -> Int {
  outline = tab.attribute(css(".noise path:last-child"), "d") else panic("no band was drawn")
  outline.bytes.count(letter => letter == 'M')
}

test "each working machine has a hot spot, which goes when it's paused" {
  tab = open_tab("/")
  expect hot_spots(tab) == 7
  tab.click("Pause Drill 1")
  expect hot_spots(tab) == 6
}

test "the contours follow a screen while it's only being tried" {
  tab = open_tab("/")
  before = tab.attribute(css(".noise path:first-child"), "d")
  tab.press_in("Screen A", "shift+right")
  expect tab.attribute(css(".noise path:first-child"), "d") != before
  tab.click("Put back")
  expect tab.attribute(css(".noise path:first-child"), "d") == before
}
