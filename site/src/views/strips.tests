import test_tabs { css, open_tab }
import ../page_helpers { drawn, open_diary }
import ../rules/clock { at }
import ../rules/day { first_orders }
import ../rules/diary { Change, Diary }

with test_tabs

test "a strip has the working hours, the past pauses, the booking and the present time" {
  changes = [
    (at(9, minutes: 30), at(10), at(11)),
    (at(10, minutes: 30), at(10, minutes: 45), at(14)),
  ].map(((minute, from, until)) => {
    Change { minute, orders: first_orders.with_pause(:breaker_2, Pause { from, until }) }
  })

  tab = open_diary(Diary { minute: at(11), changes })
  expect drawn(tab, :breaker_2, "due") == ["08:30-12:30", "12:40-17:30"]
  expect drawn(tab, :breaker_2, "past") == ["10:00-10:30", "10:45-11:00"]
  expect drawn(tab, :breaker_2, "booked") == ["11:00-14:00"]
  expect tab.count(css(".strip .past")) == 2 and tab.count(css(".strip .booked")) == 1
  expect (tab.attribute(css(".tone-breaker_2 .present"), "style") else "").contains("left: 30%")
  expect tab.attribute(css(".strip.tone-breaker_2"), "aria-label")
    == "Breaker 2 is due from 08:30 until 12:30 and from 12:40 until 17:30. It was paused from 10:00 until 10:30 and from 10:45 until 11:00. It's booked to pause from 11:00 until 14:00."
}

test "pointing at a choice shows its pauses on the strips, and books nothing" {
  tab = open_tab("/")
  tab.hover(css(".choice:last-child"))
  expect tab.count(css(".offered")) == 3 and tab.count(css(".booked")) == 0
  for machine in [Machine.breaker_1, :breaker_3, :drill_3] {
    expect drawn(tab, machine, "offered") == ["09:30-18:00"]
  }

  tab.hover("Run clock")
  expect tab.count(css(".offered")) == 0
}
