// Projects the rest of the period from the timetable and the estimate. It leans toward loud, so
// that a plan which fits now seldom stops fitting later.
import ./clock { Minute, period }
import ./day { Day, Orders }
import ./estimate { Estimate }
import ./ground { Neighbor, Point, neighbor_count }
import ./machines { Machine, PerMachine, machine_count, no_machines, per_machine }
import ./pauses { Pause, no_pauses }
import ./plan { Forecast, Outlook, keeps_limits }
import ./schedule
import ./screens { Layout, Wall, walls_of }
import ./sound
import ./traffic

// These decibels are added to each machine, on top of the doubt about it, and to each street,
// whose estimate leaves out sirens.
const machine_caution = 0.2
const street_caution = 1.0

// The sound energy that a machine has still to give off in one place.
pub data Source { place: Point, energy: F64 }

// The energy that a machine is expected to give off in a working minute.
fn loudness(estimate: Estimate, machine: Machine) -> F64 {
  sound.ratio(estimate.power(machine) + estimate.doubt(machine) + machine_caution)
    * machine.kind.duty
}

pub fn sources_left(
  estimate: Estimate,
  machine: Machine,
  now: Minute,
  pause: Pause?,
) -> List<Source> {
  claim if schedule.work_left(machine, now, pause).is_empty() { result.is_empty() }

  each_minute = loudness(estimate, machine)
  schedule.visits_left(machine, now, pause)
    .map(visit => Source { place: visit.place, energy: each_minute * F64(visit.minutes) })
}

// How much of that energy gets to one neighbor.
pub fn arriving(sources: [Source], neighbor: Neighbor, walls: [Wall]) -> Size {
  claim if sources.is_empty() { result == 0 }

  var energy = 0.0
  for source in sources {
    energy += source.energy * screens.reach(source.place, neighbor.meter, walls)
  }

  rounded_up(energy)
}

// Each machine's sources under these orders, from some minute on.
fn site_sources(day: Day, orders: Orders, from: Minute) -> List<List<Source>> {
  Machine.all.map(it => sources_left(day.estimate, it, from, orders.pause_of(it)))
}

fn arriving_from_each(
  sources: [List<Source>],
  neighbor: Neighbor,
  walls: [Wall],
) -> PerMachine<Size> {
  claim every i in 0..machine_count { result[i] == arriving(sources[i], neighbor, walls) }

  var energies: PerMachine<Size> = [0; machine_count]
  for i in 0..machine_count { energies[i] = arriving(sources[i], neighbor, walls) }
  energies
}

// What each machine will add to a neighbor's energy under these orders, from some minute on.
pub fn noise_left(day: Day, orders: Orders, neighbor: Neighbor, from: Minute) -> PerMachine<Size> {
  claim result
    == arriving_from_each(site_sources(day, orders, from), neighbor, walls_of(orders.layout))
  claim every machine: Machine {
    sources = sources_left(day.estimate, machine, from, orders.pause_of(machine))
    result[Int(machine)] == arriving(sources, neighbor, walls_of(orders.layout))
  }

  // A machine with no working minute left adds nothing.
  claim every machine: Machine {
    if schedule.work_left(machine, from, orders.pause_of(machine)).is_empty() {
      result[Int(machine)] == 0
    }
  }

  arriving_from_each(site_sources(day, orders, from), neighbor, walls_of(orders.layout))
}

fn rounded_up(energy: F64) -> Size { energy.ceil().to_int_clamped(0, sound.max_energy * period) }

fn from_street(estimate: Estimate, neighbor: Neighbor, now: Minute) -> Size {
  offset = estimate.street_offset(neighbor) + street_caution
  rounded_up(traffic.usual_energy_left(neighbor, now) * sound.ratio(offset))
}

// Every limit is projected to be kept if nothing runs from now on.
pub spec fn silence_would_do(day: Day) -> Bool {
  every i, ledger in day.ledgers {
    ledger.used + from_street(day.estimate, Neighbor.all[i], day.minute) <= ledger.limit * period
  }
}

// The forecast if these orders stand from now on.
pub fn forecast_for(day: Day, orders: Orders) -> Forecast {
  // Every neighbor is in it, with their own limit and all that their account has been charged.
  claim result.outlooks.size == neighbor_count
  claim every i, outlook in result.outlooks {
    outlook.limit == day.ledgers[i].limit and outlook.used == day.ledgers[i].used
  }

  // Each is forecast at their own meter, with the screens and pauses of these orders and no other.
  claim every i, outlook in result.outlooks {
    outlook.street == from_street(day.estimate, Neighbor.all[i], day.minute)
      and outlook.machines == noise_left(day, orders, Neighbor.all[i], day.minute)
  }

  claim every i, outlook in result.outlooks {
    every machine: Machine {
      sources = sources_left(day.estimate, machine, day.minute, orders.pause_of(machine))
      outlook.machines[Int(machine)] == arriving(sources, Neighbor.all[i], walls_of(orders.layout))
    }
  }

  claim every machine: Machine {
    minutes = schedule.minutes_left(machine, day.minute, pause: orders.pause_of(machine))
    result.production[Int(machine)] == machine.earnings * minutes
  }

  // A silent site is as quiet whatever the orders are.
  claim keeps_limits(result, no_machines) == silence_would_do(day)

  (sources, walls) = (site_sources(day, orders, day.minute), walls_of(orders.layout))
  var outlooks = List<Outlook>()
  for i, ledger in day.ledgers {
    outlooks.push(Outlook {
      limit: ledger.limit,
      used: ledger.used,
      street: from_street(day.estimate, Neighbor.all[i], day.minute),
      machines: arriving_from_each(sources, Neighbor.all[i], walls),
    })
  }

  production = per_machine<Size>(
    machine => machine.earnings
      * schedule.minutes_left(machine, day.minute, pause: orders.pause_of(machine))
  )
  Forecast { outlooks, production }
}

// The forecast with the screens in this layout, if no machine is paused.
pub fn unpaused_forecast(day: Day, layout: Layout) -> Forecast {
  claim every i, outlook in result.outlooks {
    every machine: Machine {
      sources = sources_left(day.estimate, machine, day.minute, none)
      outlook.machines[Int(machine)] == arriving(sources, Neighbor.all[i], walls_of(layout))
    }
  }

  claim every machine: Machine {
    result.production[Int(machine)] == machine.earnings * schedule.minutes_left(machine, day.minute)
  }

  forecast_for(day, Orders { pauses: no_pauses, layout })
}

// The energy that a neighbor is projected to have had by a later minute.
pub fn used_by(day: Day, orders: Orders, neighbor: Neighbor, later: Minute) -> Int {
  require later >= day.minute

  day.ledger(neighbor).used
    + still_to_come(day, orders, neighbor, day.minute)
    - still_to_come(day, orders, neighbor, later)
}

fn still_to_come(day: Day, orders: Orders, neighbor: Neighbor, from: Minute) -> Int {
  from_street(day.estimate, neighbor, from) + noise_left(day, orders, neighbor, from).sum()
}

// The first minute from now on by which a neighbor's allowance will have been overspent, if any.
pub fn runs_out_at(day: Day, orders: Orders, neighbor: Neighbor) -> Minute? {
  allowance = day.ledger(neighbor).allowance()
  if used_by(day, orders, neighbor, period) <= allowance { return none }
  var low = day.minute, high = period
  while low < high {
    middle = (low + high) / 2
    if used_by(day, orders, neighbor, middle) > allowance {
      high = middle
    } else {
      low = middle + 1
    }
  }

  low
}
