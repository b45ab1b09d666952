import ../reference { last_minute_to_pause }
import ../rule_helpers { Seed, any_orders, untouched_day }
import ./clock { at }
import ./day { first_orders }
import ./machines { PerMachine }

test "any orders can stand for as long as a walk through every minute says" (
  seed: Seed,
  now: Minute,
  times: PerMachine<(Minute, Minute)?>,
  places: [(u8, u8, u8); 3],
) {
  set_time_limit(120s)
  day = untouched_day(now, seed: seed)
  orders = any_orders(times, places)
  latest = last_minute_to_pause(day, orders)
  expect act_by(day, orders) == if latest == period { none } else { latest }
}

test "the time to act can be this very minute, and then there's none" {
  expect act_by(untouched_day(at(15, minutes: 34)), first_orders) == at(15, minutes: 34)
  expect act_by(untouched_day(at(15, minutes: 35)), first_orders) is none
  expect act_by(untouched_day(period), first_orders) is none
}
