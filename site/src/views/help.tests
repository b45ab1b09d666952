import test_tabs { BrowserTab, css, open_tab, role }

with test_tabs

const question = "Start this day over?"

fn ask_to_start_over(tab: BrowserTab) {
  for label in ["How it works", "Start this day over"] { tab.click(label) }
}

test "starting over asks first once time has passed or an order has been given" {
  tab = open_tab("/")
  fresh = tab.texts(css("[role=timer], .advice"))
  for label in each(["+30 min"].list(), ["Pause Drill 1"], ["Apply choice 2", "+30 min"]) {
    tab.click(label)
  }

  tab.reload()
  before = (tab.texts(css("[role=timer], .advice")), tab.stored(:tab, "diary"))
  ask_to_start_over(tab)
  expect tab.is_visible(question)
  if each(true, false) { tab.click("Keep this day") } else { tab.press("escape") }
  expect not tab.is_visible(question) and tab.is_focused("Start this day over")
  tab.click("Back to the site")
  expect (tab.texts(css("[role=timer], .advice")), tab.stored(:tab, "diary")) == before

  ask_to_start_over(tab)
  tab.click("Start over")
  expect tab.count(css("dialog")) == 0 and tab.texts(css("[role=timer], .advice")) == fresh
}

test "starting over doesn't ask at 09:30 with no order given" {
  tab = open_tab("/")
  if each(false, true) { tab.click(css("[aria-label='Screen A'] .panel-grip")) }
  ask_to_start_over(tab)
  expect tab.count(css("dialog")) == 0 and tab.texts(role(:timer)) == ["09:30"]
}

test "holding Enter on the button doesn't answer its question" {
  tab = open_tab("/")
  for label in ["+30 min", "How it works"] { tab.click(label) }
  tab.focus("Start this day over")
  tab.key_down("enter")
  tab.key_repeat("enter")
  expect tab.is_visible(question)
}
