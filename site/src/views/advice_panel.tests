import test_tabs { BrowserTab, css, open_tab, wait }
import ../reference { first_at_risk, last_minute_to_pause, projected_level }
import ../page_helpers { book, drawn, headline_of, open_diary, plan_of }
import ../rule_helpers { only, untouched_day }
import ../rules/clock { at }
import ../rules/day { Orders, first_orders }
import ../rules/diary { Diary }
import ../rules/ground { Neighbor }
import ../rules/machines { Machine }

with test_tabs

test "the choices come cheapest first, and each costs what its words add up to" {
  tab = open_tab("/")
  expect headline_of(tab) == "4 neighbors are heading over their limits"
  expect tab.texts(css(".choice .steps")) == [
    "Timed Move screens A, B and C. Pause Breaker 3 from 14:10 until 18:00, Drill 3 from 11:00 until 13:30 and Truck 2 from 16:50 until 17:00.",
    "Move screens A, B and C. Pause Breaker 3 and Drill 3.",
    "Move screens B and C. Pause Breaker 2 and Breaker 3.",
    "Move screen B. Pause Breaker 1 and Breaker 3.",
    "Pause Breaker 1, Breaker 3 and Drill 3.",
  ]

  // From 09:30, these machines have this many minutes of work, at so many dollars each.
  (b1, b2, b3, d3) = (490 * 9, 470 * 7, 450 * 5, 440 * 4)
  timed = 360 + 230 * 5 + 150 * 4 + 10 * 2
  expect tab.texts(css(".choice .loss"))
    == [timed, 360 + b3 + d3, 240 + b2 + b3, 120 + b1 + b3, b1 + b3 + d3].map(dollars)
  expect tab.texts(css(".best .tag-chip.part")) == ["B3", "D3", "T2"]
  expect tab.texts(css(".best + li .tag-chip.off")) == ["B3", "D3"]
  expect tab.attribute(css(".best + li .fleet"), "aria-label")
    == "Running: Breaker 1, Breaker 2, Drill 1, Drill 2, Truck 1 and Truck 2"
}

test "no set of pauses that's cheaper than the one offered leaves every neighbor 2% to spare" {
  day = untouched_day(90)
  minutes_left = [490, 470, 450, 500, 500, 440, 510, 450]
  for bits in 0..256 {
    orders = only(machines.MachineSet { bits: u8(bits) })
    paused = wording.machines_left(90).filter(machine => orders.pause_of(machine) is not none)
    if paused.sum(machine => machine.earnings * minutes_left[Int(machine)]) >= 8420 { continue }
    expect Neighbor.all.any(
      it => projected_level(day, orders, it) > it.limit + 10.0 * F64(0.98).log10()
    )
  }

  expect open_tab("/").texts(css(".choice .loss")).last() == "$8,420"
}

test "each choice brings every neighbor within their limit, for the price that it showed" {
  tab = open_tab("/")
  number = each(1..=5)
  price = tab.texts(css(".choice .loss"))[number - 1]
  tab.click("Apply choice {number}")
  for i, average in tab.texts(css(".average")) {
    expect (average.to_float() else panic("not a number")) <= Neighbor.all[i].limit
  }

  expect tab.texts(css(".own .loss")) == [price] and tab.texts(css(".own .mark")) == ["Complies"]
  expect tab.count(css(".neighbor.over")) == 0
}

test "a wasteful plan is told what it could save, and one that's over is told who suffers" {
  tab = open_tab("/")
  tab.click("Apply choice 5")
  expect headline_of(tab) == "You could lose $6,290 less"
  tab.click("Apply choice 2")
  expect headline_of(tab) == "You could lose $2,240 less"
  expect tab.count(css(".choice")) == 1 and tab.count(css(".timed")) == 1
  tab.click("Restart Drill 3")
  expect headline_of(tab) == "Birch House is heading over its limit"
  tab.click("Apply choice 1")
  expect headline_of(tab) == "On course for every limit" and tab.count(css(".choice")) == 0
}

test "pointing at a choice shows where its screens would go, and moves nothing" {
  tab = open_tab("/")
  tab.hover("Apply choice 3")
  expect tab.count(css(".ghost-screen")) == 2 and tab.count(css(".was")) == 0
  tab.hover("Apply choice 4")
  ghost = tab.attribute(css(".ghost-screen"), "transform")
  tab.click("Apply choice 4")
  expect tab.attribute("Screen B", "transform") == ghost and tab.count(css(".ghost-screen")) == 0
}

test "a choice isn't previewed once its row has gone, even when a new row takes its place" {
  set_time_limit(120s)
  tab = open_tab("/")
  tab.focus("Apply choice 1")
  expect tab.count(css(".ghost-screen")) == 3
  for key in ["a", "n", "n"] { tab.press(key) }
  expect tab.has_text(css(".best .steps"), "Pause") and not tab.is_focused("Apply choice 1")
  expect tab.count(css(".ghost-screen, .offered")) == 0
}

test "a screen that's been tried somewhere is paid for, unless the choice puts it back" {
  tab = open_tab("/")
  tab.press_in("Screen C", "down")
  wait(1s)
  expect tab.texts(css(".own .loss")) == ["$120"]
  (steps, losses) =
    (tab.texts(css(".choice .steps")).reversed(), tab.texts(css(".choice .loss")).reversed())
  expect steps[0] == "Pause Breaker 1, Breaker 3 and Drill 3." and losses[0] == "$8,540"
  expect steps[1] == "Move screen C. {steps[0]}" and losses[1] == "$8,420"
}

test "nothing is recommended once a limit is at risk" {
  set_time_limit(120s)
  tab = open_tab("/")
  for _ in 0..13 { tab.click("+30 min") }
  expect headline_of(tab) == "{first_at_risk().1.label} is at risk"
  expect tab.count(css(".choice")) == 0
}

test "the console doesn't say that nothing is cheaper when only its margin rules a plan out" {
  tab = open_tab("/")
  tab.click("Apply choice 1")
  expect tab.texts(css(".own .loss")) == ["$2,130"]
  expect tab.has_text(css(".nothing"), "nothing cheaper that leaves everyone 2% to spare.")
  for label in ["Change Truck 2's pause, 16:50–17:00", "Cancel pause"] { tab.click(label) }
  expect plan_of(tab) == ["$2,110", "Complies"]
}

test "an officer who's told of a risk is also told that pausing may yet keep the limit" {
  set_time_limit(120s)
  tab = open_diary(Diary { day: 2, minute: 428 })
  expect headline_of(tab) == "Linnet School is at risk"
  advice = tab.texts(css(".nothing")).join("")
  for machine in wording.machines_left(428) { tab.click("{machine.label} runs") }
  while tab.is_enabled("+30 min") { tab.click("+30 min") }
  expect tab.texts(css(".report h2")) == ["Day 2 ended within every limit"]
  expect advice.contains("pausing now may yet keep")
}

test "a neighbor is at risk until their allowance is overspent, and only then is it too late" {
  (minutes, expected) = each(
    (35, "Birch House is at risk"),
    (52, "Linnet School and Birch House are at risk"),
    (53, "Too late for Linnet School; Birch House is at risk"),
  )
  tab = open_diary(Diary { minute: at(15, minutes: minutes) })
  expect headline_of(tab) == expected
}

test "pausing everything when day 1 is first at risk keeps every limit after all" {
  tab = open_diary(Diary { minute: at(15, minutes: 35) })
  expect tab.count(css(".choice")) == 0
  tab.click("Pause everything")
  expect not tab.is_visible("Pause everything") and tab.texts(css(".own .mark")) == ["Over"]
  expect headline_of(tab) == "Birch House is at risk"
  while tab.is_enabled("+30 min") { tab.click("+30 min") }
  expect tab.texts(css(".report h2")) == ["Day 1 ended within every limit"]
  expect tab.texts(css(".lost strong")) == ["$5,810"]
}

test "pausing everything leaves the screens where the officer has put them" {
  tab = open_diary(Diary { minute: at(15, minutes: 53) })
  tab.press_in("Screen A", "right")
  tab.click("Pause everything")
  expect tab.attribute("Screen A", "transform") == "translate(71 33) rotate(0)"
  expect tab.attribute(css(".own .fleet"), "aria-label") == "Nothing runs"
}

test "everything can be paused only when nothing is recommended, and there's work to pause" {
  expect not open_tab("/").is_visible("Pause everything")

  // Breaker 2, Drill 3 and Truck 2 have finished, and were never paused.
  tab = open_diary(Diary { minute: at(17, minutes: 30) })
  expect headline_of(tab).starts_with("Too late") and not headline_of(tab).contains("risk")
  for label in ["Breaker 1", "Breaker 3", "Drill 1", "Drill 2", "Truck 1"] {
    expect tab.is_visible("Pause everything")
    tab.click("{label} runs")
  }

  expect not tab.is_visible("Pause everything")
}

test "a plan that's over shows the time to act by, for as long as there's a choice" {
  tab = open_tab("/")
  expect tab.texts(css(".deadline strong")) == ["Act by 13:51"]
  tab.click("Apply choice 2")
  expect tab.count(css(".deadline")) == 0
  expect open_diary(Diary { minute: at(15, minutes: 35) }).count(css(".deadline")) == 0
}

test "the time to act by follows the officer's pauses and screens" {
  tab = open_tab("/")
  tab.click("Pause Drill 1")
  tab.press_in("Screen A", "shift+right")
  var orders = first_orders.pressed(:drill_1, 0)
  orders.layout[0].x += 5
  minute = last_minute_to_pause(untouched_day(90), orders) else panic("no time to act")
  expect time_text(minute) != "13:51" and tab.is_visible("Act by {time_text(minute)}")
}

test "A applies the timed choice, with the pauses that its words and the strips showed" {
  tab = open_tab("/")
  tab.hover("Apply choice 1")
  expect drawn(tab, :drill_3, "offered") == ["11:00-13:30"] and tab.count(css(".offered")) == 3
  tab.press("a")
  expect plan_of(tab) == ["$2,130", "Complies"]
  expect tab.texts(css(".has-booking")) == ["14:10–18:00", "11:00–13:30", "16:50–17:00"]
}

test "the timed choice is first at other times too, and leaves no call for doing without a margin" {
  tab = open_diary(Diary { day: 2 })
  expect tab.texts(css(".choice .loss")) == ["$2,670", "$4,370", "$5,780", "$6,250"]
  expect tab.count(css(".best .timed")) == 1 and not tab.is_visible("No margin")
  later = open_diary(Diary { minute: at(14, minutes: 20) })
  expect later.texts(css(".best .timed, .best .loss")) == ["Timed", "$1,590"]
}

test "there's no timed choice when even a silent site wouldn't leave 2%" {
  tab = open_diary(Diary { minute: at(15, minutes: 25) })
  expect tab.count(css(".choice")) == 3 and tab.count(css(".timed")) == 0
}

const narrow_day = Diary { minute: at(15, minutes: 10) }

test "a much cheaper set that only just complies is listed last, and marked" {
  set_time_limit(120s)
  expect not open_tab("/").is_visible("No margin")
  tab = open_diary(narrow_day)
  expect tab.texts(css(".choice .loss")) == ["$4,480", "$4,890", "$5,160", "$6,180", "$3,650"]
  expect tab.count(css(".warning")) == 1
  expect tab.texts(css(".choice:last-child .steps, .choice:last-child .warning")) == [
    "Move screens A, B and C. Pause Breaker 2, Breaker 3, Drill 2 and Drill 3.",
    "No margin It only just fits, so a loud minute could send it over again.",
  ]

  tab.hover("Apply choice 2")
  first_places = ghost_places(tab)
  tab.hover("Apply choice 3")
  expect ghost_places(tab) != first_places
  tab.hover(css(".choice:last-child"))
  expect tab.count(css(".ghost-screen")) == 3 and ghost_places(tab) == first_places
  tab.click(css(".choice:last-child button"))
  expect plan_of(tab) == ["$3,650", "Complies"]
  expect not tab.is_visible("No margin") and tab.count(css(".ghost-screen")) == 0
}

fn ghost_places(tab: BrowserTab) -> List<Text?> {
  List.filled_by(
    tab.count(css(".ghost-screen")),
    i => tab.attribute(css(":nth-child({i + 1} of .ghost-screen)"), "transform"),
  )
}

test "the A key passes over the choice with no margin, and a plan that complies isn't offered it" {
  tab = open_diary(narrow_day)
  tab.focus(css(".choice:last-child button"))
  tab.press("a")
  expect tab.texts(css(".own .loss")) == ["$4,480"] and not tab.is_visible("No margin")
  expect headline_of(tab) == "On course for every limit" and tab.count(css(".ghost-screen")) == 0
}

test "a tag shows whether its machine does all of its remaining work, part of it or none" {
  tab = open_tab("/")
  book(tab, :breaker_1, "11:00", "13:00")

  // These two cover all of Drill 3's work, and none of Breaker 3's.
  book(tab, :drill_3, "09:30", "17:00")
  book(tab, :breaker_3, "09:30", "10:20")
  expect tab.texts(css(".own .part")) == ["B1"] and tab.texts(css(".own .off")) == ["D3"]
  expect tab.attribute(css(".own .fleet"), "aria-label")
    == "Running: Breaker 2, Breaker 3, Drill 1, Drill 2, Truck 1 and Truck 2. Running part of the time: Breaker 1"
}

test "applying a choice replaces all bookings, as its words say" {
  tab = open_tab("/")
  book(tab, :breaker_1, "11:00", "13:00")
  book(tab, :truck_1, "12:00", "12:30")
  expect tab.texts(css(".choice .steps")).last()
    == "Pause Breaker 3 and Drill 3. Cancel Truck 1's pause. Pause Breaker 1 from now until 18:00 (not from 11:00 until 13:00)."
  tab.click(css(".choice:last-child button"))
  expect tab.texts(css(".own .loss")) == ["$8,420"]
  expect tab.texts(css(".has-booking")) == List.filled(3, "09:30–18:00")
}
