import ../reference { only, set_of }
import ../rules/clock { at }

test "a change of orders is put in words, leaving out machines whose day is done" {
  from = only(set_of([:breaker_1, :drill_1, :drill_3]))
  var to = only(set_of([:drill_1, :truck_1, :truck_2]))
  to.layout[1].x += 1
  expect changes(from, to, at(12))
    == "Move screen B. Pause Breaker 1 and Drill 3. Restart Truck 1 and Truck 2."
  expect changes(from, to, at(17)) == "Move screen B. Pause Breaker 1. Restart Truck 1."
}
