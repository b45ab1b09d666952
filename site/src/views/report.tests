import test_tabs { BrowserTab, css, open_tab, role }
import ../reference { untouched_day }

with test_tabs

fn finish_day(tab: BrowserTab, takes_advice: Bool = false) {
  while tab.is_enabled("+30 min") {
    if takes_advice and tab.count(css(".best")) > 0 { tab.click("Apply choice 1") }
    tab.click("+30 min")
  }
}

test "a day that's left alone ends over every limit, with all its production" {
  set_time_limit(120s)
  tab = open_tab("/")
  finish_day(tab)
  day = untouched_day(600)
  expect tab.texts(css(".report h2"))
    == ["Day 1 ended over the limit at Alder Court, Linnet School, Mill Lofts and Birch House"]
  expect tab.texts(css(".report dd")) == ["100%", "$0", "$0"]
  expect tab.texts(css(".average")) == day.ledgers.map(
    ledger => (10.0 * (F64(ledger.entries.sum(entry => entry.charge)) / 600.0).log10()).to_fixed(1)
  )
  expect tab.texts(css(".verdict")).all(verdict => verdict == "Allowance overspent")
  expect tab.has_text(css(".caveat"), "missed 55 minutes")
  expect tab.texts(css(".truth"))
    == ["107.6", "107.1", "107.2", "101.7", "102.6", "105.8", "96.7", "97.6"]
  expect tab.texts(css(".error"))[5] == signed(day.estimate.power(:drill_3) - 105.8276)
}

test "a choice that's left to stand ends within every limit, for the price that it showed" {
  set_time_limit(120s)
  tab = open_tab("/")
  tab.click("Apply choice 1")
  finish_day(tab)
  expect tab.texts(css(".report h2")) == ["Day 1 ended within every limit"]

  // A full day's production is $23,930.
  expect tab.texts(css(".report dd")) == ["81%", "$4,010", "$360"]
  expect tab.is_visible("3 screen moves") and tab.texts(css(".lost strong")) == ["$4,370"]
}

test "taking every piece of advice keeps the limits for much less" {
  set_time_limit(120s)
  tab = open_tab("/")
  finish_day(tab, takes_advice: true)
  expect tab.texts(css(".verdict")).all(verdict => verdict == "Within the limit")
  expect "90%" <= tab.texts(css(".report dd"))[0] < "99%"
}

test "nothing can be changed after the end, and a new day starts afresh" {
  set_time_limit(120s)
  tab = open_tab("/")
  first_averages = tab.texts(css(".average"))
  tab.click("Apply choice 1")
  finish_day(tab)
  tab.press_in("Screen A", "up")
  expect tab.count(css(".was")) == 0 and tab.is_disabled("Run clock")
  expect tab.is_visible("Work has ended for the day.")
  tab.click("Try this day again")
  expect tab.texts(role(:timer)) == ["09:30"] and tab.texts(css(".average")) == first_averages
  finish_day(tab)
  tab.click("Next day")
  expect tab.is_visible("Day 2 ends 18:00") and tab.texts(css(".average")) != first_averages
  expect tab.texts(css(".lost strong")) == ["$0"] and tab.count(css(".choice")) > 0
}
