// What the console remembers of its searches, and when it forgets, on the whole page.
import random
import test_tabs { css, open_tab, role, wait }
import ./page_helpers { first_price, go_on_to, headline_of, marked, open_diary, reload_with }
import ./rules/clock { at }
import ./rules/diary { Diary }
import ./rules/machines { Machine }

with test_tabs

// The layouts that were found.

test "the cheapest choice is still offered after a dearer one has been tried, and after a reload" {
  tab = open_tab("/")
  expect tab.texts(css(".choice .loss"))[..2] == ["$2,130", "$4,370"]
  tab.click("Apply choice 4")
  if each(false, true) { tab.reload() }
  expect headline_of(tab) == "You could lose $4,650 less"
  expect tab.texts(css(".choice .loss"))[..2] == ["$2,130", "$4,370"]
}

// A reload searches afresh, so it shows what the choices should be.
test "the search for screen places begins again from a layout that's been tried or applied" {
  set_time_limit(120s)
  tab = open_tab("/")
  if each(true, false) {
    for _ in 0..3 { tab.press_in("Screen A", "shift+right") }
  } else {
    for _ in 0..7 { tab.click("+30 min") }
    tab.click("Apply choice 3")
  }

  wait(1s)
  offered = tab.texts(css(".choice .steps, .choice .loss"))
  tab.reload()
  expect offered.size > 0 and tab.texts(css(".choice .steps, .choice .loss")) == offered
}

test "starting a day over forgets the layouts that were found, and offers what it did at first" {
  tab = open_diary(Diary { day: 7 })
  expect tab.texts(css(".choice .loss"))[..2] == ["$3,090", "$4,370"]
  tab.click("Apply choice 2")
  expect tab.texts(css(".choice .loss")) == ["$2,310", "$3,510"]
  tab.click("How it works")
  tab.click("Start this day over")
  tab.click("Start over")
  expect tab.texts(css(".choice .loss"))[..2] == ["$3,090", "$4,370"]
}

// Trying a mark is free.

test "trying a mark doesn't lose a cheap choice that an earlier search had found" {
  tab = open_tab("/")
  for _ in 0..2 { tab.click("+30 min") }
  before = first_price(tab)
  for _ in 0..2 { tab.click("Breaker 3 needed") }
  expect first_price(tab) <= before
}

test "the timed layout from before the first mark comes back with the last, even an hour later" {
  set_time_limit(120s)
  (day, with_mark) = each((1, "$2,260"), (5, "$2,830"))
  tab = open_diary(Diary { day })
  for label in ["Breaker 3 needed", "+30 min", "+30 min"] { tab.click(label) }
  expect tab.texts(css("[role=timer], .best .timed, .best .loss")) == ["10:30", "Timed", with_mark]
  tab.click("Breaker 3 needed")
  expect first_price(tab) == 1800
}

// An earlier build of the page saved this on day 1, after "+30 min" twice and a mark on Breaker 3.
const saved_with_a_mark = [
  `{"day":1,"minute":150,"changes":[],"proposed":[`,
  `[{"x":70,"y":33,"turn":0},{"x":43,"y":76,"turn":90},{"x":47,"y":76,"turn":90}],`,
  `[{"x":70,"y":33,"turn":0},{"x":39,"y":52,"turn":90},{"x":47,"y":76,"turn":90}],`,
  `[{"x":70,"y":33,"turn":0},{"x":39,"y":52,"turn":90},{"x":109,"y":83,"turn":15}],`,
  `[{"x":137,"y":52,"turn":90},{"x":39,"y":52,"turn":90},{"x":91,"y":33,"turn":148}],`,
  `[{"x":137,"y":52,"turn":90},{"x":91,"y":33,"turn":148},{"x":39,"y":52,"turn":90}],`,
  `[{"x":137,"y":52,"turn":90},{"x":91,"y":33,"turn":148},{"x":39,"y":52,"turn":90}]],`,
  `"timed_layout":[{"x":137,"y":52,"turn":90},{"x":39,"y":52,"turn":90},{"x":91,"y":33,"turn":148}],`,
  `"needed":{"bits":4},"shown":[{"stet_version":2,`,
  `"pauses":[null,null,{"from":440,"until":600},null,null,{"from":170,"until":330},null,null],`,
  `"layout":[{"x":109,"y":83,"turn":15},{"x":82,"y":27,"turn":0},{"x":137,"y":52,"turn":90}]},`,
  `{"stet_version":2,`,
  `"pauses":[{"from":170,"until":210},{"from":350,"until":570},null,null,null,null,null,null],`,
  `"layout":[{"x":137,"y":52,"turn":90},{"x":39,"y":52,"turn":90},{"x":91,"y":33,"turn":148}]}]}`,
].join("")

test "a day that an earlier build saved opens with its marks and its plans" {
  tab = open_tab("/")
  reload_with(tab, saved_with_a_mark)
  expect tab.texts(role(:timer)) == ["10:30"] and marked(tab) == ["B3"] and first_price(tab) == 2260
  tab.click("Breaker 3 needed")
  expect first_price(tab) == 1800
}

test "taking a mark off keeps the plan that was found with it, and so does a reload" {
  set_time_limit(120s)
  tab = open_diary(Diary { day: 6 })
  tab.click("Drill 1 needed")
  go_on_to(tab, "14:00")
  before = first_price(tab)
  expect tab.count(css(".best .timed")) == 1 and before <= 5680
  tab.click("Drill 1 needed")
  expect first_price(tab) <= before
  tab.reload()
  expect first_price(tab) <= before
}

test "trying a second mark is free, and so is reloading with a mark on" {
  tab = open_tab("/")
  for _ in 0..2 { tab.click("+30 min") }
  expect first_price(tab) <= 1800
  for number in [1, 3, 3] { tab.click("Breaker {number} needed") }
  expect first_price(tab) <= 1800
  for number in [1, 3] { tab.click("Breaker {number} needed") }
  tab.reload()
  tab.click("Breaker 3 needed")
  expect first_price(tab) <= 1800
}

test "through any marks and reloads, the first choice is no dearer than one that was shown" {
  set_time_limit(120s)
  (day, minute) =
    each((1, at(10)), (3, at(11, minutes: 7)), (6, at(13, minutes: 30)), (7, at(9, minutes: 30)))
  var rng = random.new(day)
  tab = open_diary(Diary { day, minute })
  tab.click("{Machine.all[rng.below(8)].label} needed")
  for _ in 0..2 { tab.click("+30 min") }

  // The price of each first choice, and the machines that it pauses. A timed one leaves the 2%.
  var shown = List<(Int, List<Text>)>()
  for _ in 0..24 {
    if tab.count(css(".best .timed")) == 1 {
      shown.push((first_price(tab), tab.texts(css(".best .tag-chip:not(.full)"))))
    }

    needed = Machine.all.filter(it => tab.attribute("{it.label} needed", "aria-pressed") == "true")
    match rng.below(6) {
      0 => tab.reload()
      1..=3 if not needed.is_empty() => tab.click("{needed[rng.below(needed.size)].label} needed")
      else => tab.click("{Machine.all[rng.below(6)].label} needed")
    }

    marks = marked(tab)
    for (price, paused) in shown {
      if not marks.any(it => paused.has(it)) { expect first_price(tab) <= price }
    }
  }
}
