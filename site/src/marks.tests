// Marking machines as needed, on the whole page. That trying a mark loses no plan is tested in
// remembered_plans.tests.
import random
import test_tabs { BrowserTab, css, open_tab, role, wait }
import ./page_helpers { book, first_price, go_on_to, marked, open_diary, plan_of, reload_with }
import ./rules/clock { at }
import ./rules/diary { Diary }
import ./rules/machines { Machine, all_machines, no_machines }

with test_tabs

// How many choices take any work from the machine.
fn choices_pausing(tab: BrowserTab, machine: Machine) -> Int {
  tab.count(css(".choice .tone-{machine.name}:not(.full)"))
}

fn last_choice(tab: BrowserTab) -> List<Text> {
  tab.texts(css(".choice:last-child .steps, .choice:last-child .loss"))
}

// Putting marks on and taking them off.

test "the keyboard puts a mark on and takes it off, and a held key acts once" {
  tab = open_tab("/")
  tab.focus("Truck 2 needed")
  tab.key_down("enter")
  tab.key_repeat("enter")
  tab.key_up("enter")
  expect marked(tab) == ["T2"] and tab.attribute("Pause Truck 2", "aria-description") == "Needed"
  tab.press("space")
  expect marked(tab).is_empty() and tab.is_focused("Truck 2 needed")
}

test "only a machine with work left can be marked, and a new day begins with no marks" {
  tab = open_diary(Diary { minute: at(17, minutes: 59) })
  expect tab.is_disabled("Drill 3 needed")
  for label in ["Drill 1 needed", "Truck 1 needed", "+30 min", "Truck 1 needed"] {
    tab.click(label)
  }

  expect marked(tab) == ["D1"] and tab.is_disabled("Truck 1 needed")
  tab.click(each("Next day", "Try this day again"))
  expect marked(tab).is_empty()
}

test "a mark outlasts a reload, and starting over clears it without asking" {
  tab = open_tab("/")
  tab.click("Drill 3 needed")
  tab.reload()
  expect marked(tab) == ["D3"]
  expect tab.count(css(".choice")) > 0 and choices_pausing(tab, :drill_3) == 0
  for label in ["How it works", "Start this day over"] { tab.click(label) }
  expect tab.count(css("dialog")) == 0 and marked(tab).is_empty() and first_price(tab) == 2130
}

test "a day that was saved before there were marks opens with none" {
  tab = open_tab("/")
  saved = `{"day":2,"minute":120,"changes":[],"proposed":[],"timed_layout":null}`
  reload_with(tab, saved)
  expect tab.is_visible("Day 2 ends 18:00") and marked(tab).is_empty()
}

// A mark is not an order.

test "a mark restarts nothing" {
  tab = open_tab("/")
  for label in ["Apply choice 2", "Drill 3 needed"] { tab.click(label) }
  expect tab.is_visible("Change Drill 3's pause, 09:30–18:00")
  expect plan_of(tab) == ["$4,370", "Complies"]
  expect tab.has_text(css(".choice:has(.timed) .steps"), "Restart Breaker 3 and Drill 3.")
  tab.click("Restart Drill 3")
  expect plan_of(tab) == ["$2,610", "Over"]
  i = tab.texts(css(".choice .loss")).find("$5,900") else panic("it isn't offered")
  expect tab.texts(css(".choice .steps"))[i] == "Pause Breaker 2."
  tab.click("Apply choice {i + 1}")
  expect tab.texts(css(".own .tag-chip:not(.full)")) == ["B2", "B3"]
}

test "a needed machine can be booked, and then every choice cancels that" {
  tab = open_tab("/")
  tab.click("Breaker 1 needed")
  book(tab, :breaker_1, "11:00", "12:00")
  expect marked(tab) == ["B1"] and plan_of(tab)[0] == "$450"
  steps = tab.texts(css(".choice .steps"))
  expect steps.size > 0 and steps.all(it => it.contains("Cancel Breaker 1's pause."))
  for _ in 0..2 {
    tab.click("Breaker 1 needed")
    expect tab.is_visible("Change Breaker 1's pause, 11:00–12:00") and plan_of(tab)[0] == "$450"
  }
}

test "pausing everything pauses a needed machine, which keeps its mark" {
  tab = open_diary(Diary { minute: at(15, minutes: 35) })
  for label in ["Truck 1 needed", "Pause everything"] { tab.click(label) }
  expect not tab.is_checked("Truck 1 runs") and marked(tab) == ["T1"]
  expect plan_of(tab)[0] == "$5,810"
}

// The advice plans around the marks.

test "the advice plans around a mark at once, and the officer's own figures stand" {
  tab = open_tab("/")
  expect marked(tab).is_empty() and choices_pausing(tab, :drill_3) == 3
  tab.click("Drill 3 needed")
  expect marked(tab) == ["D3"] and plan_of(tab) == ["$0", "Over"]
  expect tab.texts(css(".average")) == ["71.5", "71.2", "73.2", "71.8"]
  expect tab.texts(css(".deadline strong")) == ["Act by 13:51"]
  expect choices_pausing(tab, :drill_3) == 0 and tab.count(css(".unspared")) == 0
  expect tab.count(css(".best .timed")) == 1 and first_price(tab) <= 4200
  expect last_choice(tab) == ["Pause Breaker 1, Breaker 2 and Breaker 3.", "$9,950"]
  tab.press("a")
  expect plan_of(tab)[1] == "Complies" and marked(tab) == ["D3"]
  expect tab.is_visible("Book a pause for Drill 3")
  expect tab.has_text(css(".nothing"), "2% to spare and pauses no needed machine.")
}

test "marks add up, and taking them off brings the usual advice back" {
  tab = open_tab("/")
  tab.click("Breaker 1 needed")
  expect last_choice(tab) == ["Pause Breaker 2, Breaker 3, Drill 3, Truck 1 and Truck 2.", "$9,730"]
  tab.click("Drill 3 needed")
  expect last_choice(tab) == ["Pause Breaker 3, Drill 1, Drill 2, Truck 1 and Truck 2.", "$11,680"]
  expect marked(tab) == ["B1", "D3"]
  for label in ["Breaker 1 needed", "Drill 3 needed"] { tab.click(label) }
  expect last_choice(tab)[1] == "$8,420" and first_price(tab) <= 2130 and marked(tab).is_empty()
}

test "the choice with no margin spares a needed machine too" {
  tab = open_diary(Diary { minute: at(15, minutes: 10) })
  expect last_choice(tab)[1] == "$3,650" and last_choice(tab)[0].contains("Drill 2")
  tab.click("Drill 2 needed")
  expect tab.count(css(".choice")) > 0 and choices_pausing(tab, :drill_2) == 0
  expect tab.count(css(".choice:last-child .warning")) == 1
}

test "the clock stops for a saving only if it's from a choice that spares the marks" {
  tab = open_tab("/")
  for label in ["Drill 3 needed", "Apply choice 1", "Run clock"] { tab.click(label) }
  wait(1100ms)
  expect tab.is_visible("Stop clock") and tab.count(css(".toast")) == 0
  tab.click("Drill 3 needed")
  wait(1s)
  expect tab.is_visible("Stopped at 09:36: there's a cheaper way to keep the limits.")
}

// A mark gives way only when it has to.

test "when no plan spares every mark, the advice still has a way out, and says whom it pauses" {
  tab = open_tab("/")
  for number in 1..=3 { tab.click("Breaker {number} needed") }
  if each(false, true) { tab.reload() }
  expect tab.texts(css(".advice h2, .deadline strong, .unspared")) == [
    "4 neighbors are heading over their limits",
    "The console has found no way to keep the limits without pausing a needed machine, so these choices pause Breaker 3.",
    "Act by 13:51",
  ]

  expect choices_pausing(tab, :breaker_1) == 0 and choices_pausing(tab, :breaker_2) == 0
  tab.press("a")
  expect plan_of(tab)[1] == "Complies" and marked(tab) == ["B1", "B2", "B3"]
  expect tab.count(css(".unspared, .choice")) == 0
}

test "with every machine marked, the clock stops just when it would with none" {
  set_time_limit(120s)
  tab = open_diary(Diary { minute: at(14, minutes: 50) })
  for machine in Machine.all { tab.click("{machine.label} needed") }
  tab.click("+30 min")
  expect tab.is_visible("Stopped at 15:00: this is the last warning to act by 15:30.")
  expect tab.count(css(".choice")) > 0 and tab.count(css(".unspared")) == 1
  for _ in 0..2 { tab.click("+30 min") }
  expect tab.texts(role(:timer)) == ["15:35"] and tab.count(css(".unspared, .choice")) == 0
}

test "between two searches, the advice doesn't give up on marks that it can spare" {
  set_time_limit(120s)
  tab = open_diary(Diary { day: 5 })
  for label in ["Breaker 2 needed", "Breaker 3 needed"] { tab.click(label) }
  for time in ["10:15", "10:20", "10:21"] {
    tab.press("a")
    while not tab.screen().contains("Stopped at {time}") { tab.click("+30 min") }
  }

  expect tab.texts(role(:timer)) == ["10:21"] and plan_of(tab) == ["$2,424", "Over"]
  expect tab.count(css(".choice")) > 0 and tab.count(css(".unspared")) == 0
  expect choices_pausing(tab, :breaker_2) == 0 and choices_pausing(tab, :breaker_3) == 0
}

test "a mark is still spared shortly before the time to act by" {
  set_time_limit(120s)
  tab = open_tab("/")
  tab.set_frame_rate(10)
  tab.click("Breaker 1 needed")
  go_on_to(tab, "15:27")
  expect tab.count(css(".choice")) > 0 and choices_pausing(tab, :breaker_1) == 0
}

test "whenever the advice says that it has found no way, a reload says the same" {
  set_time_limit(120s)
  (day, minute) = each((1, at(15, minutes: 21)), (2, at(14, minutes: 51)), (5, at(10, minutes: 11)))
  var rng = random.new(day), times_said = 0
  needed = if minute < at(12) { all_machines } else { no_machines }
  tab = open_diary(Diary { day, minute, needed })
  tab.set_frame_rate(4)
  tab.click("Slow")
  for _ in 0..16 {
    machine = Machine.all[rng.below(5)]
    match rng.below(5) {
      0 | 1 => tab.click("{machine.label} needed")
      2 => tab.press_in("Screen {["A", "B", "C"][rng.below(3)]}", "shift+up")
      else => {
        tab.press("c")
        wait(1s)
        if tab.is_visible("Stop clock") { tab.press("c") }
      }
    }

    said = tab.texts(css(".unspared"))
    if said.is_empty() { continue }
    times_said += 1
    tab.reload()
    expect tab.texts(css(".unspared")) == said
    tab.click("Slow")
  }

  expect times_said > 0
}
