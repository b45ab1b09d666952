import ../reference { lost_to_pauses, projected_level }
import ../rule_helpers { offered_now, only, set_of, untouched_day }
import ./clock { at }
import ./ground { Neighbor }
import ./screens { first_layout }

test "moving screens saves production, and pausing alone is offered for comparison" {
  day = untouched_day(at(9, minutes: 30))
  expect offered_now(day, first_layout).map(choice => day.moves_to(choice.orders.layout))
    == [3, 2, 1, 0]
}

test "doing without the margin is offered from a saving of $300" {
  day = untouched_day(at(9, minutes: 30), seed: 2)
  first = offered_now(day, first_layout)[0]
  expect without_margin(day, first.orders.layout, 3510 + 299) is none
  expect without_margin(day, first.orders.layout, 3510 + 300)?.loss == 3510
}

test "with machines needed, a whole-day choice is the cheapest that the slow sums allow" {
  set_time_limit(120s)
  day = untouched_day(each(at(9, minutes: 30), at(15, minutes: 10)))
  needed = each([Machine.drill_2].list(), [:breaker_1, :drill_3], [:breaker_2, :breaker_3])
  var within = List<Int>(), with_margin = List<Int>()
  for bits in 0..256 {
    orders = only(MachineSet { bits: u8(bits) })
    if needed.any(it => orders.pause_of(it) is not none) { continue }
    excess = Neighbor.all.map(it => projected_level(day, orders, it) - it.limit)
    loss = lost_to_pauses(orders, day.minute)
    if excess.all(it => it <= 0.0) { within.push(loss) }
    if excess.all(it => it <= 10.0 * F64(0.98).log10()) { with_margin.push(loss) }
  }

  least = if with_margin.is_empty() { within.min() } else { with_margin.min() }
  expect choice_with(day, first_layout, needed: set_of(needed))?.loss == least
  expect without_margin(day, first_layout, 99999, needed: set_of(needed))?.loss == within.min()
}
