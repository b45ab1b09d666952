import test_tabs { open_tab, role, wait }

with test_tabs

test "the clock waits at 09:30 until it's run, and goes at the chosen speed" {
  tab = open_tab("/")
  wait(1s)
  expect tab.texts(role(:timer)) == ["09:30"]
  tab.click("Run clock")
  wait(1100ms)
  expect tab.texts(role(:timer)) == ["09:36"]
  tab.click("Stop clock")
  wait(1s)
  expect tab.texts(role(:timer)) == ["09:36"]
  tab.click("Slow")
  tab.click("Run clock")
  wait(1100ms)
  expect tab.texts(role(:timer)) == ["09:38"]
}
