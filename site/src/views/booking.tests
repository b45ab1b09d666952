import test_tabs { BrowserTab, css, open_tab, role, wait }
import ../reference { projected_level, running_totals, allowance }
import ../page_helpers { book, go_on_to, open_diary, plan_of }
import ../rule_helpers { untouched_day }
import ../rules/clock { at }
import ../rules/day { first_orders }
import ../rules/diary { Diary }
import ../rules/ground { Neighbor }

with test_tabs

fn lost_of(tab: BrowserTab) -> Text { tab.texts(css(".lost strong")).join("") }

test "the figures follow a pause as it's booked, changed and cancelled" {
  tab = open_tab("/")
  book(tab, :breaker_1, "11:00", "13:00")
  expect tab.is_checked("Breaker 1 runs") and plan_of(tab) == ["$990", "Over"]
  expect tab.texts(css(".average")) == ["71.4", "70.8", "73.2", "71.7"]
  expect tab.is_visible("Act by 14:30") and tab.is_visible("11:00–13:00")

  tab.click("Change Breaker 1's pause, 11:00–13:00")
  expect (tab.value("From"), tab.value("Until")) == ("11:00", "13:00")
  tab.type("Until", "12:00")
  expect tab.is_visible("This pause would lose $450.") and plan_of(tab)[0] == "$990"
  tab.click("Book pause")
  expect plan_of(tab) == ["$450", "Over"] and tab.is_visible("Act by 13:59")

  tab.click("Change Breaker 1's pause, 11:00–12:00")
  tab.click("Cancel pause")
  expect plan_of(tab) == ["$0", "Over"] and tab.is_visible("Act by 13:51")
}

test "when an allowance runs out follows a booking, but a machine's own Saves and Costs don't" {
  tab = open_tab("/")
  book(tab, :breaker_1, "11:00", "13:00")
  book(tab, :breaker_3, "15:00", "16:00")
  day = untouched_day(90)
  orders = first_orders
    .with_pause(:breaker_1, Pause { from: at(11), until: at(13) })
    .with_pause(:breaker_3, Pause { from: at(15), until: at(16) })
  for i, neighbor in Neighbor.all {
    minute = running_totals(day, orders, neighbor).find_where(total => total > allowance(neighbor))
    expect tab.texts(css(".verdict"))[i] == "Runs out at {time_text(minute else panic("it lasts"))}"
  }

  for i, machine in Machine.all {
    relief = projected_level(day, orders.with_pause(machine, none), :birch)
      - projected_level(day, orders.with_pause(machine, Pause { from: 90, until: 600 }), :birch)
    expect tab.texts(css(".relief"))[i] == "{relief.to_fixed(1)} dB"
  }

  expect tab.texts(css(".cost"))[..3] == ["$4,410", "$3,290", "$2,250"]
}

test "two short pauses start and end by themselves, outlast a reload, and keep every limit" {
  set_time_limit(120s)
  tab = open_tab("/")
  tab.click("Apply choice 2")
  book(tab, :drill_3, "11:00", "13:30")
  book(tab, :breaker_3, "14:10", "18:00")
  expect tab.is_checked("Drill 3 runs") and tab.is_checked("Breaker 3 runs")
  expect plan_of(tab) == ["$2,110", "Complies"]
  expect tab.texts(css(".average")) == ["69.9", "68.9", "71.7", "69.9"]
  go_on_to(tab, "10:15")
  tab.reload()
  for (time, lost) in [
    ("11:00", "$360"),
    ("11:01", "$364"),
    ("13:30", "$960"),
    ("14:10", "$960"),
    ("14:11", "$965"),
    ("18:00", "$2,110"),
  ] {
    go_on_to(tab, time)
    expect lost_of(tab) == lost
  }

  expect tab.texts(css(".report h2")) == ["Day 1 ended within every limit"]
  expect tab.texts(css(".average")) == ["69.1", "67.6", "70.8", "69.4"]
}

test "times that can't be booked are refused with a reason, and change nothing" {
  set_time_limit(120s)
  tab = open_tab("/")
  book(tab, :breaker_1, "11:00", "12:00")
  saved = tab.stored(:tab, "diary")
  for (from, until, why) in [
    ("09:29", "10:00", "A pause can't start in the past. It's now 09:30."),
    ("00:00", "10:00", "A pause can't start in the past. It's now 09:30."),
    ("11:00", "11:00", "A pause has to end after it starts."),
    ("12:00", "11:00", "A pause has to end after it starts."),
    ("17:00", "18:01", "A pause has to end by 18:00."),
    ("11:00", "", "Give both times, in hours and whole minutes."),
  ] {
    book(tab, :breaker_1, from, until)
    expect tab.texts(css("dialog form [role=alert]")) == [why]
    tab.click("Close")
    expect plan_of(tab)[0] == "$450" and tab.stored(:tab, "diary") == saved
  }

  book(tab, :breaker_1, "09:30", "09:31")
  expect not tab.is_checked("Breaker 1 runs") and plan_of(tab)[0] == "$9"
  go_on_to(tab, "09:31")
  expect tab.is_checked("Breaker 1 runs") and lost_of(tab) == "$9"
  expect tab.count(css(".machine.working.tone-breaker_1")) == 1
}

test "pressing a paused machine cancels the rest of its pause, and leaves the past as it was" {
  set_time_limit(120s)
  tab = open_tab("/")
  book(tab, :breaker_1, "10:00", "11:00")
  go_on_to(tab, "10:30")
  expect not tab.is_checked("Breaker 1 runs") and lost_of(tab) == "$270"
  expect plan_of(tab)[0] == "$270"
  tab.click(each("Restart Breaker 1", "Breaker 1 runs"))
  expect tab.is_checked("Breaker 1 runs") and plan_of(tab)[0] == "$0"
  tab.reload()
  expect lost_of(tab) == "$270"
  go_on_to(tab, "11:00")
  expect lost_of(tab) == "$270" and tab.is_visible("Book a pause for Breaker 1")
  strip = tab.attribute(css(".strip.tone-breaker_1"), "aria-label") else ""
  expect strip.ends_with("It was paused from 10:00 until 10:30.")
}

test "pressing a machine whose pause is yet to start pauses it for the rest of the day" {
  tab = open_tab("/")
  book(tab, :breaker_1, "10:00", "11:00")
  tab.click("Pause Breaker 1")
  expect plan_of(tab)[0] == "$4,410" and tab.is_visible("09:30–18:00")
}

test "a new booking replaces one that's under way" {
  tab = open_tab("/")
  book(tab, :breaker_1, "09:30", "11:00")
  go_on_to(tab, "10:00")
  book(tab, :breaker_1, "12:00", "12:10")
  expect tab.is_checked("Breaker 1 runs") and plan_of(tab)[0] == "$90" and lost_of(tab) == "$270"
}

test "a pause's start and end don't stop the clock, but opening the form does" {
  tab = open_tab("/")
  book(tab, :breaker_1, "09:32", "09:34")
  tab.click("Run clock")
  wait(1100ms)
  expect tab.texts(role(:timer)) == ["09:36"] and tab.is_visible("Stop clock")
  tab.click("Book a pause for Drill 1")
  wait(1s)
  expect tab.texts(role(:timer)) == ["09:36"] and tab.value("From") == "09:36"
}

test "pausing everything replaces all bookings, and is offered while any machine would work" {
  tab = open_diary(Diary { minute: at(15, minutes: 35) })
  tab.click("Pause everything")
  expect plan_of(tab)[0] == "$5,810" and not tab.is_visible("Pause everything")
  book(tab, :breaker_1, "15:35", "16:00")
  expect plan_of(tab)[0] == "$4,730" and tab.count(css(".choice")) == 0
  tab.click("Pause everything")
  expect plan_of(tab)[0] == "$5,810"

  // Drill 3's day ends at 17:00.
  book(tab, :drill_3, "15:35", "17:00")
  expect not tab.is_visible("Pause everything")
}

test "a machine with no work left can't be booked" {
  tab = open_diary(Diary { minute: at(17) })
  expect tab.is_disabled("Book a pause for Truck 2") and tab.is_enabled("Book a pause for Truck 1")
  tab.click("Pause everything")
  expect tab.count(css(".has-booking")) == 6 and tab.is_disabled("Book a pause for Truck 2")
}

test "the keyboard can book a pause, and the focus comes back" {
  tab = open_tab("/")
  tab.press_in("Book a pause for Truck 1", "enter")
  expect tab.is_focused("From")
  tab.press("enter")
  expect plan_of(tab)[0] == "$180" and tab.is_focused("Change Truck 1's pause, 09:30–10:30")
}
