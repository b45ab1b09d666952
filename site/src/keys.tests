import test_tabs { css, open_tab, role, wait }
import ./page_helpers { open_diary }
import ./rules/diary { Diary }

with test_tabs

test "the day can be run from the keyboard" {
  tab = open_tab("/")
  for key in ["a", "a", "2", "n"] { tab.press(key) }
  expect tab.texts(css(".advice h2")) == ["On course for every limit"]
  expect tab.is_visible("What Linnet School's meter heard") and tab.texts(role(:timer)) == ["10:00"]
  tab.press("c")
  expect tab.is_visible("Stop clock")
}

test "the help stops the clock, and can start the day over" {
  tab = open_tab("/")
  for key in ["a", "n", "c", "?"] { tab.press(key) }
  wait(1s)
  expect tab.count(role(:dialog)) == 1
  tab.press("escape")
  expect tab.count(role(:dialog)) == 0 and tab.texts(role(:timer)) == ["10:00"]
  tab.click("How it works")
  tab.click("Start this day over")
  tab.click("Start over")
  expect tab.texts(role(:timer)) == ["09:30"] and tab.texts(css(".own .loss")) == ["$0"]
}

test "holding N down doesn't carry the day on past a stop" {
  tab = open_tab("/")
  for key in ["a", "n"] { tab.press(key) }
  tab.key_down("n")
  for _ in 0..3 { tab.key_repeat("n") }
  expect tab.is_visible("Stopped at 10:24: there's a cheaper way to keep the limits.")
  expect tab.texts(role(:timer)) == ["10:24"]
}

test "a held key does its work once, whichever shortcut or control it's for" {
  set_time_limit(120s)
  (control, key) = each(
    commands.map(command => ("Slow", "{command.keys}")) + [
      ("Run clock", "enter"),
      ("+30 min", "enter"),
      ("Apply choice 1", "enter"),
      ("Pause Drill 1", "enter"),
      ("Pause Drill 1", "space"),
      ("Drill 1 runs", "space"),
    ]
  )

  // On day 7, applying the first choice turns up a cheaper one.
  tab = open_diary(Diary { day: 7 })
  tab.focus(control)
  tab.key_down(key)
  pressed_once = tab.screen()
  tab.key_repeat(key)
  expect tab.screen() == pressed_once
}

test "a held arrow key goes on moving a screen" {
  tab = open_tab("/")
  tab.focus("Screen A")
  tab.key_down("right")
  tab.key_repeat("right")
  expect tab.attribute("Screen A", "transform") == "translate(72 33) rotate(0)"
}
