import test_tabs { css, open_tab, role, wait }
import ./page_helpers { first_price, open_diary, reload_with }
import ./rules/clock { at }
import ./rules/day { Orders, first_orders }
import ./rules/diary { Change, Diary }

with test_tabs

test "README.md's example runs as it's shown" {
  set_time_limit(120s)
  tab = open_tab("/")
  expect tab.texts(css(".neighbor.over .average")) == ["71.5", "71.2", "73.2", "71.8"]
  expect first_price(tab) == 2130
  tab.click("Apply choice 1")
  expect tab.texts(css(".average")) == ["69.9", "68.9", "71.7", "69.9"]
  while tab.is_enabled("+30 min") { tab.click("+30 min") }
  expect tab.texts(css("[role=timer], .lost strong, .report h2"))
    == ["18:00", "$2,130", "Day 1 ended within every limit"]
  expect tab.texts(css(".average")) == ["69.1", "67.6", "70.8", "69.4"]
}

test "the clock waits at 09:30 until it's run, and goes at the chosen speed" {
  tab = open_tab("/")
  wait(1s)
  expect tab.texts(role(:timer)) == ["09:30"]
  tab.click("Run clock")
  wait(1100ms)
  expect tab.texts(role(:timer)) == ["09:36"]
  tab.click("Stop clock")
  wait(1s)
  expect tab.texts(role(:timer)) == ["09:36"]
  tab.click("Slow")
  tab.click("Run clock")
  wait(1100ms)
  expect tab.texts(role(:timer)) == ["09:38"]
  tab.click("Stop clock")
  tab.click("Fast")
  tab.click("Run clock")
  wait(1040ms)
  expect tab.texts(role(:timer)) == ["09:58"]
}

test "the clock stops at 18:00, and stays stopped for the next day" {
  tab = open_diary(Diary { minute: 597 })
  tab.click("Run clock")
  wait(1s)
  expect tab.texts(role(:timer)) == ["18:00"] and tab.texts(css(".run")) == ["Run clock"]
  tab.press("c")
  expect tab.texts(css(".run")) == ["Run clock"]
  tab.click("Next day")
  wait(1s)
  expect tab.texts(role(:timer)) == ["09:30"]
}

test "a reload keeps the day's number, and time that passed with no new orders" {
  tab = open_diary(Diary { minute: 600 })
  tab.click("Next day")
  tab.click("+30 min")
  averages = tab.texts(css(".average"))
  tab.reload()
  expect tab.is_visible("Day 2 ends 18:00") and tab.texts(role(:timer)) == ["10:00"]
  expect tab.texts(css(".average")) == averages
}

test "a reload brings back the day, and a move that hasn't been paid for yet" {
  tab = open_tab("/")
  tab.click("Apply choice 3")
  tab.click("+30 min")
  tab.click("Pause Truck 1")
  tab.press_in("Screen A", "right")
  figures = css(".neighbor, .lost, .own, .pending, .machines td, [role=timer]")
  before = tab.texts(figures)
  tab.reload()
  expect tab.texts(figures) == before and tab.is_visible("Moving 1 screen will cost $120.")
  expect open_tab("/").texts(role(:timer)) == ["09:30"]
}

test "a saved day that makes no sense is replaced by the first" {
  set_time_limit(120s)
  screens = `[{"x": 9000, "y": 40, "turn": 0}, {"x": 60, "y": 40, "turn": 0}, {"x": 90, "y": 40, "turn": 0}]`
  off_site = `{"day": 5, "minute": 99, "changes": [{"minute": 95, "orders": {"running": {"bits": 9}, "layout": `
    + screens
    + `}}]}`
  tab = open_tab("/")
  reload_with(tab, off_site.replace("9000", "110"))
  expect tab.is_visible("Day 5 ends 18:00")
  reload_with(tab, each(off_site, `{"minute": 0}`, `{"minute": 601}`, "?"))
  expect tab.texts(role(:timer)) == ["09:30"] and tab.is_visible("Day 1 ends 18:00")
}

test "a saved day is dropped if it has an order later than its clock" {
  orders = first_orders.pressed(:drill_1, 0)
  tab = open_diary(Diary { day: 2, changes: [Change { minute: at(9, minutes: 30), orders }] })
  expect tab.is_visible("Day 2 ends 18:00") and not tab.is_checked("Drill 1 runs")

  saved = tab.stored(:tab, "diary") else panic("nothing was saved")
  later = each(at(9, minutes: 31), at(11, minutes: 20))
  reload_with(tab, saved.replace(`[{"minute":90`, `[{"minute":` + "{later}"))
  expect tab.is_visible("Day 1 ends 18:00") and tab.texts(role(:timer)) == ["09:30"]
}

test "a day that was saved before pauses had times still opens" {
  layout = `[{"x":70,"y":33,"turn":0},{"x":43,"y":76,"turn":90},{"x":47,"y":76,"turn":90}]`
  change = `{"minute":90,"orders":{"running":{"bits":223},"layout":` + layout + "}}"
  tab = open_tab("/")
  tab.store(:tab, "diary", `{"day":1,"minute":120,"changes":[` + change + "]}", is_heard: false)
  for _ in 0..2 {
    tab.reload()
    expect tab.texts(css("[role=timer], .lost strong, .own .loss")) == ["10:00", "$120", "$1,640"]
    expect not tab.is_checked("Drill 3 runs") and tab.is_checked("Drill 2 runs")
  }
}

test "clicking about at random never breaks the page" {
  set_time_limit(120s)
  tab = open_tab("/")
  tab.set_frame_rate(4)
  tab.run_random_steps(60)
  expect tab.count(css(".neighbor")) == 4
}

test "the day's progress bar is half full at 13:00" {
  set_time_limit(120s)
  tab = open_tab("/")
  for _ in 0..7 { tab.click("+30 min") }
  filled = tab.bounding_box(css(".track div")).width / tab.bounding_box(css(".track")).width
  expect tab.texts(role(:timer)) == ["13:00"] and filled.is_near(0.5, 0.01)
}

test "whatever has a tooltip can be reached by Tab, during the day and after it" {
  tab = open_diary(Diary { minute: each(90, 600) })
  reachable = css("[data-tip]:is(button:enabled, input:enabled, [tabindex='0'])")
  expect tab.count(reachable) > 0 and tab.count(reachable) == tab.count(css("[data-tip]"))
}

test "however long the list of choices is, there's no hole under the map or the desk" {
  set_time_limit(120s)
  tab = open_diary(Diary { minute: each(at(9, minutes: 30), at(15), at(18)) })
  for width in [1200, 1440, 1920] {
    tab.resize(width, 900)
    (map, chart) = (tab.bounding_box(css(".map")), tab.bounding_box(css(".allowance-chart")))
    (last, table) = (tab.bounding_box(css(".meter-chart")), tab.bounding_box(css(".machines")))
    expect chart.y.is_near(map.y + map.height + 12.0, 1.0)
    expect (last.y + last.height).is_near(table.y + table.height, 1.0)
  }
}
