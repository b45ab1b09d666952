import ../reference { allowance, lost_to_pauses, running_totals }
import ../rule_helpers { Seed, any_orders, only, set_of, untouched_day }
import ./clock { at, period }
import ./day { first_orders }
import ./ground { Neighbor }
import ./machines { Machine, no_machines }
import ./pauses { Pause, no_pauses }
import ./placing
import ./screens { first_layout }
import ./whole_day_advice { choice_with, whole_day }

fn spares_two_percent(day: Day, orders: Orders) -> Bool {
  Neighbor.all.all(it => running_totals(day, orders, it)[period] <= 0.98 * allowance(it))
}

fn price(day: Day, orders: Orders) -> Int {
  lost_to_pauses(orders, day.minute) + 120 * day.moves_to(orders.layout)
}

fn best_for(day: Day) -> Orders {
  orders_for(day, placing.proposals(day, first_layout)) else panic("nothing was found")
}

test "the search finds plans as cheap as the owner asks" {
  (seed, now, most) = each(
    (1, at(9, minutes: 30), 2300),
    (2, at(9, minutes: 30), 2900),
    (1, at(14, minutes: 20), 1800),
  )
  day = untouched_day(now, seed: seed)
  expect spares_two_percent(day, best_for(day)) and price(day, best_for(day)) <= most
}

test "with Drill 3 needed, the search finds a plan as cheap as the owner asks" {
  (day, needed) = (untouched_day(at(9, minutes: 30)), set_of([:drill_3]))
  layouts = placing.proposals(day, first_layout, needed: needed)
  orders = orders_for(day, layouts, needed: needed) else panic("nothing was found")
  expect orders.pause_of(:drill_3) is none
  expect spares_two_percent(day, orders) and price(day, orders) <= 4200
}

// These prices come from a branch-and-bound search of the same layouts, which was run by hand.
test "the search comes within $50 of the cheapest plan on days that trap a greedy one" {
  (seed, now, least) = each((4, 90, 4020), (7, 203, 1688), (12, 300, 1510), (24, 90, 4340))
  day = untouched_day(now, seed: seed)
  expect price(day, best_for(day)) <= least + 50
}

type BeforeLateAfternoon = Int where 90 <= it <= 450

test "by the slow sums, a timed plan leaves 2%, is in whole slots and needs every pause" (
  seed: Seed,
  now: BeforeLateAfternoon,
  places: [(u8, u8, u8); 3],
  marked: [Machine; 2],
) {
  set_time_limit(120s)
  day = untouched_day(now, seed: seed)
  layout = any_orders([none; 8], places).layout
  needed = each(no_machines, set_of(marked))
  found = orders_for(day, [layout], needed: needed)
  expect (found is not none) == spares_two_percent(day, whole_day(day, layout, needed))
  orders = found else return
  expect Machine.all.all(it => not needed.has(it) or orders.pause_of(it) is none)
  expect spares_two_percent(day, orders) and price(day, orders) == loss_of(day, orders)
  expect choice_with(day, layout, needed: needed) is some(plain)
    and price(day, orders) <= plain.loss

  edges = List.filled_by(period + 1, i => i).filter(it => it == now or (it > now and it % 10 == 0))
  for machine in Machine.all {
    pause = orders.pause_of(machine) else continue
    first = edges.find(pause.from) else panic("it starts inside a slot")
    last = edges.find(pause.until) else panic("it ends inside a slot")
    for (from, until) in [(first, first), (first + 1, last), (first, last - 1)] {
      shorter = if from < until {
        some(Pause { from: edges[from], until: edges[until] })
      } else {
        none
      }

      expect not spares_two_percent(day, orders.with_pause(machine, shorter))
    }
  }
}

test "a proposal is trimmed if it's wasteful, and turned down if it's too loud" {
  day = untouched_day(at(9, minutes: 33))
  expect trimmed(day, first_orders) is none
  silent = whole_day(day, first_layout, no_machines)
  orders = trimmed(day, silent) else panic("it was turned down")
  expect spares_two_percent(day, orders) and orders.pauses.any(it => it is none)
}

test "nothing is paused at the end of a day that has room to spare" {
  var day = Day(1)
  for _ in 0..each(period - 1, period) { day.advance(only(no_machines)) }
  expect orders_for(day, [first_layout])?.pauses == no_pauses
}
