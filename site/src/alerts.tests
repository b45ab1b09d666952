import test_tabs { becomes_true, css, open_tab, role, wait }
import ./reference { point_of_no_return }

with test_tabs

test "the clock stops when a cheaper choice turns up, and goes on if that's ignored" {
  tab = open_tab("/")
  tab.click("Apply choice 1")
  tab.click("Fast")
  tab.click("Run clock")
  expect becomes_true(10s, () => tab.is_visible("Run clock"))
  stopped_at = tab.texts(role(:timer))[0]
  expect tab.is_visible("Stopped at {stopped_at}: there's a cheaper way to keep the limits.")
  expect tab.has_text(css(".advice h2"), "You could lose")
  wait(1s)
  expect tab.texts(role(:timer)) == [stopped_at]
  tab.click("Run clock")
  wait(200ms)
  expect tab.texts(role(:timer))[0] > stopped_at
}

test "skipping ahead stops short at the minute when a limit is lost" {
  tab = open_tab("/")
  for _ in 0..13 { tab.click("+30 min") }
  stopped_at = time_text(point_of_no_return().0)
  expect stopped_at < "16:00" and tab.texts(role(:timer)) == [stopped_at]
  expect tab.is_visible("Stopped at {stopped_at}: a limit can no longer be kept.")
}

test "a meter that goes out is announced once" {
  tab = open_tab("/")
  for _ in 0..3 { tab.click("+30 min") }
  expect tab.count(css(".toast")) == 0
  for _ in 0..2 { tab.click("+30 min") }
  expect tab.count(css(".toast")) == 1
    and tab.has_text(css(".toast"), "Alder Court's meter is out.")
}
