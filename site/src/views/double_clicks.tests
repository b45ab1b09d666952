import test_tabs { BrowserTab, css, wait }
import ../page_helpers { dollars_in, open_diary, open_phone, plan_of, reload_with }
import ../rules/clock { at }
import ../rules/diary { Diary }

with test_tabs

test "a double click applies just the choice that was clicked, and another can follow" {
  tab = open_diary(Diary { day: 2 })
  tab.resize(1440, 900)
  screen_a = tab.attribute("Screen A", "transform")
  expect tab.texts(css(".choice .loss"))[2] == "$5,780"
  tab.hover("Apply choice 3")
  tab.double_click("Apply choice 3")
  expect tab.texts(css(".own .loss")) == ["$5,780"]
  expect tab.texts(css(".own .tag-chip:not(.full)")) == ["B2", "B3"]
  expect tab.attribute("Screen A", "transform") == screen_a
  wait(1s)
  tab.click("Apply choice 1")
  expect dollars_in(plan_of(tab)[0]) <= 2670
}

// Taps the place where a control is now, once for each of the waits that follow a tap.
fn tap_place(tab: BrowserTab, control: Str, waits: [Duration]) {
  tab.hover(control)
  box = tab.bounding_box(control)
  for time in waits {
    page = tab.bounding_box(css("html"))
    (x, y) = (box.x + box.width / 2.0 - page.x, box.y + box.height / 2.0 - page.y)
    tab.finger_down(css("html"), x, y)
    tab.finger_up()
    wait(time)
  }
}

// All that the page shows, and all that it has saved.
fn outcome(tab: BrowserTab) -> (Text, Text?) { (tab.screen(), tab.stored(:tab, "diary")) }

test "whichever choice it's on, a double click or tap does just what one does" {
  set_time_limit(120s)
  diary = each(Diary { day: 2 }, Diary { minute: at(11) }, Diary { minute: at(15, minutes: 10) })
  is_phone = each(false, true)
  tab = if is_phone { open_phone(390, 844, diary: diary) } else { open_diary(diary) }
  tab.hover(css(".own"))
  saved = tab.stored(:tab, "diary")
  for number in 1..=tab.count(css(".choice")) {
    button = "Apply choice {number}"
    reload_with(tab, saved)
    tab.click(button)
    once = outcome(tab)
    reload_with(tab, saved)
    if is_phone {
      tap_place(tab, button, [if number % 2 == 0 { 100ms } else { 500ms }, 0s])
    } else {
      tab.double_click(button)
    }

    expect outcome(tab) == once
  }
}

test "a double click on a button that goes away does nothing to the control that was under it" {
  set_time_limit(120s)
  (opener, button, under) = each(
    ("How it works", "Back to the site", "Apply choice 2"),
    ("Book a pause for Breaker 1", "Book pause", "Drill 1 needed"),
  )
  tab = open_phone(390, 844)
  saved = tab.stored(:tab, "diary")
  var outcomes = List<(Text, Text?)>()
  for is_double in [false, true] {
    reload_with(tab, saved)
    tab.click(opener)
    tab.hover(button)
    place = tab.bounding_box(button)
    tab.press("escape")
    tab.scroll_by(css("html"), 0.0, tab.bounding_box(under).y - place.y)
    tab.click(opener)
    tab.point_at(button, place.width - 10.0, 15.0)
    expect tab.bounding_box(button).overlaps(tab.bounding_box(under))
    if is_double { tab.double_click(button) } else { tab.click(button) }
    outcomes.push(outcome(tab))
  }

  expect outcomes[1] == outcomes[0]
}

test "a double click on a button that stays is still two clicks" {
  tab = open_diary(Diary {})
  tab.double_click("+30 min")
  expect tab.is_visible("10:30")
}
