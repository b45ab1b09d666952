import test_tabs { BrowserTab, becomes_true, css, open_tab, role, wait }
import ./reference { allowance, first_at_risk, projected_level }
import ./page_helpers { go_on_to, open_diary }
import ./rule_helpers { only, untouched_day }
import ./rules/clock { at }
import ./rules/day { Orders, first_orders }
import ./rules/diary { Diary }
import ./rules/machines { Machine, no_machines }
import ./rules/placing
import ./rules/screens { first_layout }
import ./rules/whole_day_advice { whole_day_choices }

with test_tabs

// Goes on by half an hour, unless the clock stops first, and returns the time.
fn skip(tab: BrowserTab) -> Text {
  tab.click("+30 min")
  tab.texts(role(:timer))[0]
}

test "the clock stops at the very minute when a plan that only just complies goes over" {
  var day = untouched_day(90, seed: 2)
  var orders = whole_day_choices(day, placing.proposals(day, first_layout))[0].orders
  orders = orders.pressed(:drill_3, 90).pressed(:truck_1, 90)
  while Neighbor.all.all(it => projected_level(day, orders, it) <= it.limit) { day.advance(orders) }
  expect time_text(day.minute) == "09:33"

  tab = open_diary(Diary { day: 2 })
  for label in ["Apply choice 2", "Restart Drill 3", "Pause Truck 1"] { tab.click(label) }
  expect tab.texts(css(".own .mark")) == ["Complies"]
  tab.click(each("Run clock", "+30 min"))
  wait(2s)
  expect tab.texts(role(:timer)) == ["09:33"] and tab.is_visible("Run clock")
  expect tab.is_visible("Stopped at 09:33: your plan now goes over a limit.")
  expect tab.texts(css(".own .mark")) == ["Over"]

  // It's over by too little to survive rounding, and is shown as over all the same.
  over = Neighbor.all.filter(it => projected_level(day, orders, it) > it.limit)
  expect over.all(it => projected_level(day, orders, it) < it.limit + 0.05)
  expect tab.texts(css(".neighbor.over .average")) == over.map(it => (it.limit + 0.1).to_fixed(1))
}

test "the clock stops for a timed choice's saving of $300, and not for a smaller one" {
  tab = open_tab("/")
  tab.click("Apply choice 1")
  go_on_to(tab, "10:23")
  expect tab.texts(css(".own .loss, .choice .loss")) == ["$1,770", "$1,500"]
  expect tab.count(css(".toast")) == 0
  expect skip(tab) == "10:24" and tab.texts(css(".advice h2")) == ["You could lose $300 less"]
  expect tab.has_text(css(".best .steps"), "Timed")

  // The saving shrinks, and then grows again.
  expect skip(tab) == "10:54" and tab.texts(css(".advice h2")) == ["On course for every limit"]
  expect skip(tab) == "11:02" and tab.texts(css(".advice h2")) == ["You could lose $302 less"]
}

test "the clock stops when a cheaper choice turns up, and goes on if that's ignored" {
  set_time_limit(120s)
  tab = open_tab("/")
  tab.click("Apply choice 1")
  tab.click("Fast")
  tab.click("Run clock")
  expect becomes_true(10s, () => tab.is_visible("Run clock"))
  stopped_at = tab.texts(role(:timer))[0]
  expect tab.is_visible("Stopped at {stopped_at}: there's a cheaper way to keep the limits.")
  expect tab.has_text(css(".advice h2"), "You could lose")
  wait(1s)
  expect tab.texts(role(:timer)) == [stopped_at]
  tab.click("Run clock")
  wait(200ms)
  expect tab.texts(role(:timer))[0] > stopped_at
}

test "a running clock stops at once if the officer's own order calls for it" {
  (choice, order, reason) = each(
    (2, "Restart Drill 3", "your plan now goes over a limit"),
    (1, "Pause Breaker 1", "there's a cheaper way to keep the limits"),
  )
  tab = open_tab("/")
  tab.click("Apply choice {choice}")
  tab.click("Run clock")
  wait(1100ms)
  tab.click(order)
  wait(1s)
  expect tab.texts(role(:timer)) == ["09:36"] and tab.is_visible("Run clock")
  expect tab.is_visible("Stopped at 09:36: {reason}.")

  // The officer has been told, so the clock can be run again.
  tab.click("Run clock")
  wait(1100ms)
  expect tab.texts(role(:timer)) == ["09:42"] and tab.count(css(".toast")) == 1
}

test "a running clock goes on when an order brings the plan within the limits" {
  tab = open_tab("/")
  tab.click("Run clock")
  wait(1100ms)
  tab.click("Apply choice 1")
  wait(1s)
  expect tab.texts(role(:timer)) == ["09:42"] and tab.is_visible("Stop clock")
}

test "skipping ahead stops short at the minute when a limit comes to be at risk" {
  set_time_limit(120s)
  tab = open_tab("/")
  for _ in 0..13 { tab.click("+30 min") }
  stopped_at = time_text(first_at_risk().0)
  expect stopped_at < "16:00" and tab.texts(role(:timer)) == [stopped_at]
  expect tab.is_visible("Stopped at {stopped_at}: Birch House is at risk.")
}

test "a meter that goes out is announced once" {
  tab = open_tab("/")
  for _ in 0..3 { tab.click("+30 min") }
  expect tab.count(css(".toast")) == 0
  for _ in 0..2 { tab.click("+30 min") }
  expect tab.count(css(".toast")) == 1
    and tab.has_text(css(".toast"), "Alder Court's meter is out.")
}

test "a meter's failure is announced in its first minute, and so is its second failure" {
  // On day 2, Linnet School's meter is out from these two minutes.
  first = each(212, 361)
  tab = open_diary(Diary { day: 2, minute: first - 1 })
  tab.click("Slow")
  tab.click("Run clock")
  wait(750ms)
  expect tab.texts(role(:timer)) == [time_text(first)] and tab.count(css(".toast")) == 0
  wait(500ms)
  expect tab.count(css(".toast")) == 1
  expect tab.has_text(css(".toast"), "Linnet School's meter is out.")
}

test "the clock stops for each limit that comes to be at risk, and not just for the first" {
  // Linnet School's limit was at risk from 15:08, and has since been overspent.
  tab = open_diary(Diary { day: 2, minute: 530 })
  expect tab.texts(css(".advice h2")) == ["Too late for Linnet School"]
  expect [skip(tab), skip(tab), skip(tab)] == ["16:59", "17:04", "17:17"]
  expect tab.is_visible(
    "Stopped at 17:17: it's too late for Linnet School; Alder Court, Mill Lofts and Birch House are at risk."
  )
}

test "the clock stops when an order sends a second neighbor over" {
  tab = open_tab("/")
  for label in ["Apply choice 2", "Restart Drill 3", "Run clock"] { tab.click(label) }
  wait(1100ms)
  expect tab.count(css(".neighbor.over")) == 1
  tab.click("Restart Breaker 3")
  wait(1s)
  expect tab.count(css(".neighbor.over")) > 1 and tab.texts(role(:timer)) == ["09:36"]
  expect tab.is_visible("Stopped at 09:36: your plan now goes over a limit.")
}

test "a limit that can be kept after all isn't announced as a plan going over" {
  tab = open_diary(Diary { day: 2, minute: 428 })
  for machine in Machine.all.filter(it => it != :truck_1) { tab.click("{machine.label} runs") }
  expect tab.texts(css(".advice h2")) == ["Linnet School is at risk"]
  expect skip(tab) == "15:11" and tab.count(css(".choice")) > 0
  expect tab.is_visible(
    "Stopped at 15:11: there's a way to keep every limit after all, and this is the last warning to act by 15:16."
  )
}

test "the clock doesn't give up on a limit that pausing everything would keep" {
  tab = open_diary(Diary { minute: at(15, minutes: 30) })
  expect skip(tab) == "15:35"
  expect tab.is_visible("Stopped at 15:35: Birch House is at risk.")
}

// The neighbors who are named in a clause that has these words.
fn named_with(words: Str, text: Str) -> List<Neighbor> {
  clauses = text.split(';').list().filter(clause => clause.lower_ascii().contains(words))
  Neighbor.all.filter(it => clauses.any(clause => clause.contains(it.label)))
}

test "all afternoon, it's too late for just the overspent, and the others over are at risk" {
  set_time_limit(120s)
  seed = each(1..=5)
  silent = only(no_machines)
  var day = untouched_day(at(14), seed: seed), stops_checked = 0
  tab = open_diary(Diary { day: seed, minute: day.minute })
  while skip(tab) != "18:00" {
    now = tab.texts(role(:timer))[0]
    while time_text(day.minute) != now { day.advance(first_orders) }
    overspent = Neighbor.all.filter(it => F64(day.ledger(it).used) > allowance(it))
    at_risk = Neighbor.all.filter(
      it => not overspent.has(it) and projected_level(day, silent, it) > it.limit
    )
    stops = tab.texts(css(".toast")).filter(text => text.starts_with("Stopped at {now}"))
    for text in tab.texts(css(".advice h2")) + stops {
      expect named_with("too late", text) == overspent and named_with("at risk", text) == at_risk
    }

    stops_checked += stops.size
  }

  expect stops_checked > 0 and tab.screen().lower_ascii().contains("too late")

  // A message that lingers would now be about an allowance that's hardly been touched.
  tab.click(if seed % 2 == 0 { "Next day" } else { "Try this day again" })
  expect not tab.screen().lower_ascii().contains("too late")
}

test "the clock gives a last warning half an hour ahead, while there's still a choice" {
  tab = open_diary(Diary { minute: at(14, minutes: 58) })
  for label in ["Slow", "Run clock"] { tab.click(label) }
  wait(750ms)
  expect tab.texts(role(:timer)) == ["14:59"] and tab.is_visible("Act by 15:30")
  expect tab.is_visible("Stop clock")
  wait(2s)
  expect tab.texts(role(:timer)) == ["15:00"] and tab.count(css(".choice")) > 0
  expect tab.is_visible("Stopped at 15:00: this is the last warning to act by 15:30.")
}

test "a day that's left alone stops for its last warning, and next when someone is at risk" {
  set_time_limit(120s)
  (day, warned_at, deadline, next) =
    each((1, "15:00", "15:30", "15:35"), (2, "14:33", "15:02", "15:08"))
  is_skipping = each(false, true)
  tab = open_diary(Diary { day })
  tab.set_frame_rate(4)
  tab.click("Fast")
  expect next_stop(tab, is_skipping) == warned_at
  expect tab.is_visible("Stopped at {warned_at}: this is the last warning to act by {deadline}.")
  expect next_stop(tab, is_skipping) == next
}

// Runs the clock, or skips ahead, until it stops and says why. Returns the time.
fn next_stop(tab: BrowserTab, is_skipping: Bool) -> Text {
  if is_skipping {
    var now = skip(tab)
    while not tab.screen().contains("Stopped at {now}") { now = skip(tab) }
  } else {
    tab.click("Run clock")
    expect becomes_true(30s, () => tab.is_visible("Run clock"))
  }

  tab.texts(role(:timer))[0]
}

test "the officer's own order can bring the last warning, and then it isn't given again" {
  tab = open_diary(Diary { minute: at(15) })
  for label in ["Pause Breaker 3", "Slow", "Run clock"] { tab.click(label) }
  wait(100ms)
  tab.click("Restart Breaker 3")
  wait(1s)
  expect tab.is_visible("Stopped at 15:00: this is the last warning to act by 15:30.")
  expect tab.texts(role(:timer)) == ["15:00"] and skip(tab) == "15:30"
  expect tab.count(css(".toast")) == 1
}

test "a plan that goes over with little time left makes one stop, which gives both reasons" {
  tab = open_diary(Diary { minute: at(15, minutes: 25) })
  for label in ["Apply choice 1", "Slow", "Run clock"] { tab.click(label) }
  wait(100ms)
  tab.click("Restart Breaker 3")
  wait(1s)
  deadline = tab.texts(css(".deadline strong")).join("").lower_ascii()
  expect tab.is_visible(
    "Stopped at 15:25: your plan now goes over a limit, and this is the last warning to {deadline}."
  )
  tab.click("Run clock")
  wait(1100ms)
  expect tab.texts(role(:timer)) == ["15:27"] and tab.count(css(".toast")) == 1
}
