import ../rule_helpers { only, set_of }
import ../rules/clock { at }
import ../rules/day { first_orders }

test "a change of orders is put in words, leaving out machines whose day is done" {
  from = only(set_of([:breaker_1, :drill_1, :drill_3]))
  var to = only(set_of([:drill_1, :truck_1, :truck_2]))
  to.layout[1].x += 1
  expect changes(from, to, at(12))
    == "Move screen B. Pause Breaker 1 and Drill 3. Restart Truck 1 and Truck 2."
  expect changes(from, to, at(17)) == "Move screen B. Pause Breaker 1. Restart Truck 1."
}

test "the words say all that would become of a booking" {
  (lunch, longer, under_way, all_day, over) = (
    some(Pause { from: at(12), until: at(13) }),
    some(Pause { from: at(12), until: at(14) }),
    some(Pause { from: at(10), until: at(12) }),
    some(Pause { from: at(11), until: at(18) }),
    some(Pause { from: at(10), until: at(11) }),
  )
  (had, gets, words) = each<(Pause?, Pause?, Text)>(
    (lunch, lunch, ""),
    (over, none, ""),
    (over, all_day, "Pause Drill 1."),
    (lunch, none, "Cancel Drill 1's pause."),
    (under_way, none, "Restart Drill 1."),
    (none, lunch, "Pause Drill 1 from 12:00 until 13:00."),
    (all_day, lunch, "Restart Drill 1. Pause Drill 1 from 12:00 until 13:00."),
    (lunch, longer, "Pause Drill 1 from 12:00 until 14:00 (not from 12:00 until 13:00)."),
    (lunch, all_day, "Pause Drill 1 from now until 18:00 (not from 12:00 until 13:00)."),
    (under_way, all_day, "Pause Drill 1 from now until 18:00 (not from now until 12:00)."),
  )
  (from, to) = (first_orders.with_pause(:drill_1, had), first_orders.with_pause(:drill_1, gets))
  expect changes(from, to, at(11)) == words
}

test "a timed plan's words have the times of every pause" {
  from = first_orders.with_pause(:drill_1, Pause { from: at(12), until: at(13) })
  expect changes(from, from.pressed(:truck_1, at(11)), at(11), is_timed: true)
    == "Pause Truck 1 from now until 18:00. Keep Drill 1 paused from 12:00 until 13:00."
}
