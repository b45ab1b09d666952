// Slow, plain sums to compare the rules and the page with. They walk through every minute, and
// must use none of the code in forecast.stet or plan.stet, or one slip would change both.
import ./rule_helpers { only, untouched_day }
import ./rules/clock { Minute, period }
import ./rules/day { Day, Orders, first_orders }
import ./rules/ground { Neighbor }
import ./rules/machines { Machine, no_machines }
import ./rules/pauses { all_but }
import ./rules/schedule
import ./rules/screens
import ./rules/traffic

pub fn is_working(orders: Orders, machine: Machine, minute: Int) -> Bool {
  if not schedule.is_due(machine, minute) { return false }
  pause = orders.pauses[Int(machine)] else return true
  minute < pause.from or minute >= pause.until
}

// The production that these orders' pauses lose from now on.
pub fn lost_to_pauses(orders: Orders, now: Minute) -> Int {
  var lost = 0
  for minute in now..period {
    idle =
      Machine.all.filter(it => schedule.is_due(it, minute) and not is_working(orders, it, minute))
    lost += idle.sum(it => it.earnings)
  }

  lost
}

pub fn from_decibels(decibels: F64) -> F64 { F64(10).pow(decibels / 10.0) }

pub fn allowance(neighbor: Neighbor) -> F64 { from_decibels(neighbor.limit) * 600.0 }

// The energy that a neighbor has had, or is expected to have had, at the start of each minute.
pub fn running_totals(day: Day, orders: Orders, neighbor: Neighbor) -> List<F64> {
  var totals: List<F64> = [0.0]
  for minute in 0..period {
    energy = if minute < day.minute {
      F64(day.ledger(neighbor).entries[minute].charge)
    } else {
      expected_in(minute, day, orders, neighbor)
    }

    totals.push(totals[minute] + energy)
  }

  totals
}

fn expected_in(minute: Int, day: Day, orders: Orders, neighbor: Neighbor) -> F64 {
  street = neighbor.usual_street + day.estimate.street_offset(neighbor) + 1.0
  var energy = from_decibels(street) * traffic.busyness(minute)
  for machine in Machine.all {
    if not is_working(orders, machine, minute) { continue }
    power = from_decibels(day.estimate.power(machine) + day.estimate.doubt(machine) + 0.2)
    reach = screens.reach(
      schedule.place(machine, minute),
      neighbor.meter,
      screens.walls_of(orders.layout),
    )
    energy += power * machine.kind.duty * reach
  }

  energy
}

pub fn projected_level(day: Day, orders: Orders, neighbor: Neighbor) -> F64 {
  10.0 * (running_totals(day, orders, neighbor)[period] / 600.0).log10()
}

// The first minute of the untouched day at which someone is at risk, and who.
pub fn first_at_risk() -> (Minute, Neighbor) {
  var day = untouched_day(420)
  silent = only(no_machines)
  loop {
    lost = Neighbor.all.first_where(it => projected_level(day, silent, it) > it.limit)
    if lost is some(neighbor) { return (day.minute, neighbor) }
    day.advance(first_orders)
  }
}

// The latest minute until which these orders could stand, with a silent site from then on, and
// keep every limit.
pub fn last_minute_to_pause(day: Day, orders: Orders) -> Int? {
  silent = Orders { ..orders, pauses: all_but(no_machines, 0) }
  totals =
    Neighbor.all.map(it => (running_totals(day, orders, it), running_totals(day, silent, it)))
  for minute in reverse day.minute..=period {
    is_in_time = Neighbor.all.all(it => {
      (working, quiet) = totals[Int(it)]
      working[minute] + quiet[period] - quiet[minute] <= allowance(it)
    })

    if is_in_time { return minute }
  }

  none
}
