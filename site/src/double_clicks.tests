import test_tabs { BrowserTab, css, wait }
import ./resuming { open_diary }
import ./rules/diary { Diary }

with test_tabs

test "a double click applies just the choice that was clicked, and another can follow" {
  tab = open_diary(Diary { day: 2 })
  tab.resize(1440, 900)
  screen_a = tab.attribute("Screen A", "transform")
  expect tab.texts(css(".choice .loss"))[2] == "$5,780"
  tab.hover("Apply choice 3")
  tab.double_click("Apply choice 3")
  expect tab.texts(css(".own .loss")) == ["$5,780"]
  expect tab.texts(css(".own .tag-chip:not(.full)")) == ["B2", "B3"]
  expect tab.attribute("Screen A", "transform") == screen_a
  wait(1s)
  tab.click("Apply choice 1")
  expect (tab.texts(css(".own .loss"))[0][1..].replace(",", "").to_int() else panic("no price"))
    <= 2670
}
