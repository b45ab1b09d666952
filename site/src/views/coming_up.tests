import test_tabs { css, open_tab }
import ../page_helpers { book }

test "the next three starts are listed, with the nearest neighbor" with test_tabs {
  tab = open_tab("/")
  tab.click("Apply choice 2")
  expect tab.texts(css(".coming-up time")) == ["10:20", "11:40", "12:40"]
  expect tab.texts(css(".coming-up .what")) == [
    "Breaker 3 would start 33 m from Linnet School",
    "Breaker 1 starts 27 m from Linnet School",
    "Breaker 2 starts 24 m from Mill Lofts",
  ]
}

test "booked stops and restarts are listed too, however many choices there are" with test_tabs {
  tab = open_tab("/")
  expect tab.count(css(".coming-up")) == 0
  book(tab, :breaker_1, "11:00", "13:00")
  book(tab, :drill_3, "09:30", "13:30")
  book(tab, :truck_2, "09:30", "17:00")
  expect tab.texts(css(".coming-up time")) == ["10:20", "11:00", "11:40", "12:40", "13:00", "13:30"]
  expect tab.texts(css(".coming-up .what")) == [
    "Breaker 3 starts 33 m from Linnet School",
    "Breaker 1 pauses until 13:00",
    "Breaker 1 would start 27 m from Linnet School",
    "Breaker 2 starts 24 m from Mill Lofts",
    "Breaker 1 restarts",
    "Drill 3 ends its pause",
  ]
}
