import test_tabs { BrowserTab, css, open_tab, role }
import ../page_helpers { open_diary }
import ../rule_helpers { only, set_of, untouched_day }
import ../rules/diary { Change, Diary }

with test_tabs

fn finish_day(tab: BrowserTab, takes_advice: Bool = false) {
  while tab.is_enabled("+30 min") {
    if takes_advice and tab.count(css(".best")) > 0 { tab.click("Apply choice 1") }
    tab.click("+30 min")
  }
}

test "a day that's left alone ends over every limit, with all its production" {
  set_time_limit(120s)
  tab = open_tab("/")
  finish_day(tab)
  day = untouched_day(600)
  expect tab.texts(css(".report h2"))
    == ["Day 1 ended over the limit at Alder Court, Linnet School, Mill Lofts and Birch House"]
  expect tab.texts(css(".report dd")) == ["100%", "$0", "$0"]
  expect tab.texts(css(".average")) == day.ledgers.map(
    ledger => (10.0 * (F64(ledger.entries.sum(entry => entry.charge)) / 600.0).log10()).to_fixed(1)
  )
  expect tab.texts(css(".verdict")).all(verdict => verdict == "Allowance overspent")
  expect tab.has_text(css(".caveat"), "missed 55 minutes")
  expect tab.texts(css(".truth"))
    == ["107.6", "107.1", "107.2", "101.7", "102.6", "105.8", "96.7", "97.6"]
  expect tab.texts(css(".error"))[5] == signed(day.estimate.power(:drill_3) - 105.8276)
}

test "a day that ends a hair over one limit is reported as over that one, and no other" {
  orders = only(set_of([:breaker_1, :breaker_3, :drill_1, :drill_2]))
  diary = Diary { minute: 600, changes: [Change { minute: 90, orders }] }
  school = diary.replay().ledger(:school)
  expect (F64(school.used) / F64(school.allowance())).is_near(1.0005, 0.0001)

  tab = open_diary(diary)
  expect tab.texts(css(".report h2")) == ["Day 1 ended over the limit at Linnet School"]
  expect tab.texts(css(".average")) == ["69.4", "69.1", "70.3", "68.9"]
  expect tab.texts(css(".neighbor .left")) == ["12% left", "None left", "32% left", "21% left"]
  expect tab.texts(css(".verdict"))
    == ["Within the limit", "Allowance overspent", "Within the limit", "Within the limit"]
  tab.press("2")
  expect tab.texts(css(".so-far")) == ["Average so far, 69.1 dB"]
}

test "a choice that's left to stand ends within every limit, for the price that it showed" {
  set_time_limit(120s)
  tab = open_tab("/")
  tab.click("Apply choice 2")
  finish_day(tab)
  expect tab.texts(css(".report h2")) == ["Day 1 ended within every limit"]

  // A full day's production is $23,930.
  expect tab.texts(css(".report dd")) == ["81%", "$4,010", "$360"]
  expect tab.is_visible("3 screen moves") and tab.texts(css(".lost strong")) == ["$4,370"]
}

test "taking every piece of advice keeps the limits for much less" {
  set_time_limit(120s)
  tab = open_tab("/")
  finish_day(tab, takes_advice: true)
  expect tab.texts(css(".verdict")).all(verdict => verdict == "Within the limit")
  expect "90%" <= tab.texts(css(".report dd"))[0] < "99%"
}

test "nothing can be changed after the end, and a new day starts afresh" {
  set_time_limit(120s)
  tab = open_tab("/")
  first_averages = tab.texts(css(".average"))
  tab.click("Apply choice 2")
  finish_day(tab)
  tab.press_in("Screen A", "up")
  expect tab.count(css(".was")) == 0 and tab.is_disabled("Run clock")
  expect tab.is_visible("Work has ended for the day.")
  tab.click("Try this day again")
  expect tab.texts(role(:timer)) == ["09:30"] and tab.texts(css(".average")) == first_averages
  finish_day(tab)
  tab.click("Next day")
  expect tab.is_visible("Day 2 ends 18:00") and tab.texts(css(".average")) != first_averages
  expect tab.texts(css(".lost strong")) == ["$0"] and tab.count(css(".choice")) > 0
}

test "the last day that can be numbered is followed by day 1" {
  tab = open_diary(Diary { day: Int.max_value(), minute: 600 })
  expect tab.has_text(css(".report h2"), "Day 9223372036854775807 ended")
  tab.click("Next day")
  expect tab.is_visible("Day 1 ends 18:00") and tab.texts(role(:timer)) == ["09:30"]
}

test "whatever a day's number, its report leads on to another day, or to the same one" {
  set_time_limit(120s)
  number = each(Int.min_value(), -1, 0, Int.max_value() - 1, Int.max_value())
  button = each("Next day", "Try this day again")
  tab = open_diary(Diary { day: number, minute: 600 })
  tab.click(button)
  expect tab.texts(role(:timer)) == ["09:30"]
  expect tab.is_visible("Day {number} ends 18:00") == (button == "Try this day again")
}
