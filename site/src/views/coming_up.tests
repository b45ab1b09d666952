import test_tabs { css, open_tab }

test "the next three starts are listed, with the nearest neighbor" with test_tabs {
  tab = open_tab("/")
  tab.click("Apply choice 1")
  expect tab.texts(css(".coming-up time")) == ["10:20", "11:40", "12:40"]
  expect tab.texts(css(".coming-up .what")) == [
    "Breaker 3 would start 33 m from Linnet School",
    "Breaker 1 starts 27 m from Linnet School",
    "Breaker 2 starts 24 m from Mill Lofts",
  ]
}
