import test_tabs { css, open_tab }
import ../page_helpers { open_diary, plan_of }
import ../rules/diary { Diary }

with test_tabs

test "a machine on the map pauses and restarts, by pointer or by key" {
  tab = open_tab("/")
  expect tab.texts(css(".machine.working")) == ["B1", "B2", "D1", "D2", "D3", "T1", "T2"]
  tab.click("Pause Drill 1")
  tab.press_in("Pause Truck 1", "enter")
  expect tab.texts(css(".machine.working")) == ["B1", "B2", "D2", "D3", "T2"]
  tab.press_in("Restart Drill 1", "space")
  expect tab.count(css(".machine .paused")) == 1
}

test "the map follows the timetable" {
  set_time_limit(120s)
  tab = open_tab("/")
  expect tab.texts(css(".next-spot"))
    == ["B1 11:40", "B2 12:40", "from 10:20", "D1 13:10", "D2 13:10", "D3 13:40"]
  expect (tab.attribute("Pause Breaker 1", "style") else "").contains("70px 38px")
  for _ in 0..5 { tab.click("+30 min") }
  expect (tab.attribute("Pause Breaker 1", "style") else "").contains("124px 44px")
}

test "a paused truck waits by the gate, and a pause that's taken back was still an order" {
  tab = open_tab("/")
  truck = css(".machine.tone-truck_1")
  expect (tab.attribute(truck, "style") else "").contains("88px 48px")
  for place in ["54px 78px", "88px 48px"] {
    tab.click("Truck 1 runs")
    expect (tab.attribute(truck, "style") else "").contains(place)
  }

  expect plan_of(tab)[0] == "$0"
  for label in ["How it works", "Start this day over"] { tab.click(label) }
  expect tab.is_visible("Start this day over?")
}

test "a machine whose day is done can't be paused" {
  // Truck 2 finishes at 17:00.
  tab = open_diary(Diary { minute: 540 })
  tab.press_in("Pause Truck 2", "enter")
  tab.press_in("Pause Truck 1", "enter")
  expect tab.is_checked("Truck 2 runs") and not tab.is_checked("Truck 1 runs")
}

test "a label moves out of a screen's way" {
  tab = open_tab("/")
  tab.resize(1440, 900)
  (label, spot) = (css(".next-spot.tone-breaker_2 text"), css(".next-spot.tone-breaker_2 circle"))
  expect tab.bounding_box(label).y > tab.bounding_box(spot).y
  tab.press("a")
  words = tab.bounding_box(label)
  expect tab.texts(label) == ["B2 12:40"]
    and words.y + words.height <= tab.bounding_box("Screen A").y
}
