// Projects the rest of the period from the timetable and the estimate. It leans toward loud, so
// that a plan which fits now seldom stops fitting later.
import ./clock { Minute, period }
import ./day { Day, Orders }
import ./estimate { Estimate }
import ./ground { Neighbor, Point, neighbor_count }
import ./machines { Machine, PerMachine, machine_count, per_machine }
import ./plan { Forecast, Outlook }
import ./schedule
import ./screens { Layout, Wall, walls_of }
import ./sound
import ./traffic

// These decibels are added to each machine, on top of the doubt about it, and to each street,
// whose estimate leaves out sirens.
const machine_caution = 0.2
const street_caution = 1.0

// The sound energy that a machine has still to give off in one place.
pub data Source { machine: Machine, place: Point, energy: F64 }

pub fn sources_left(estimate: Estimate, now: Minute) -> List<Source> {
  claim if now == period { result.is_empty() }

  Machine.all.flat_map(machine => {
    power = sound.ratio(estimate.power(machine) + estimate.doubt(machine) + machine_caution)
    schedule.visits_left(machine, now).map(visit => Source {
      machine,
      place: visit.place,
      energy: power * machine.kind.duty * F64(visit.minutes),
    })
  })
}

// How much of that energy gets to one neighbor, from each machine.
pub fn arriving(sources: [Source], neighbor: Neighbor, walls: [Wall]) -> PerMachine<Size> {
  claim if sources.is_empty() {
    every energy in result { energy == 0 }
  }

  var energies = [0.0; machine_count]
  for source in sources {
    energies[Int(source.machine)] += source.energy
      * screens.reach(source.place, neighbor.meter, walls)
  }

  per_machine(machine => rounded_up(energies[Int(machine)]))
}

fn rounded_up(energy: F64) -> Size { energy.ceil().to_int_clamped(0, sound.max_energy * period) }

fn from_street(estimate: Estimate, neighbor: Neighbor, now: Minute) -> Size {
  offset = estimate.street_offset(neighbor) + street_caution
  rounded_up(traffic.usual_energy_left(neighbor, now) * sound.ratio(offset))
}

// The forecast if the screens stand in this layout from now on.
pub fn forecast_for(day: Day, layout: Layout) -> Forecast {
  // Every neighbor is in it, with their own limit and all that their account has been charged.
  claim result.outlooks.size == neighbor_count
  claim every i, outlook in result.outlooks {
    outlook.limit == day.ledgers[i].limit and outlook.used == day.ledgers[i].used
  }

  // Each is forecast at their own meter, past the screens of this layout and no other.
  claim every i, outlook in result.outlooks {
    outlook.street == from_street(day.estimate, Neighbor.all[i], day.minute)
      and outlook.machines
        == arriving(sources_left(day.estimate, day.minute), Neighbor.all[i], walls_of(layout))
  }

  (sources, walls) = (sources_left(day.estimate, day.minute), walls_of(layout))
  var outlooks = List<Outlook>()
  for i, ledger in day.ledgers {
    outlooks.push(Outlook {
      limit: ledger.limit,
      used: ledger.used,
      street: from_street(day.estimate, Neighbor.all[i], day.minute),
      machines: arriving(sources, Neighbor.all[i], walls),
    })
  }

  production =
    per_machine<Size>(machine => machine.earnings * schedule.minutes_left(machine, day.minute))
  Forecast { outlooks, production }
}

// The energy that a neighbor is projected to have had by a later minute.
pub fn used_by(day: Day, orders: Orders, neighbor: Neighbor, later: Minute) -> Int {
  require later >= day.minute

  day.ledger(neighbor).used
    + still_to_come(day, orders, neighbor, day.minute)
    - still_to_come(day, orders, neighbor, later)
}

fn still_to_come(day: Day, orders: Orders, neighbor: Neighbor, from: Minute) -> Int {
  sources = sources_left(day.estimate, from).filter(source => orders.running.has(source.machine))
  from_street(day.estimate, neighbor, from)
    + arriving(sources, neighbor, walls_of(orders.layout)).sum()
}

// The first minute from now on by which a neighbor's allowance will have been overspent, if any.
pub fn runs_out_at(day: Day, orders: Orders, neighbor: Neighbor) -> Minute? {
  allowance = day.ledger(neighbor).allowance()
  if used_by(day, orders, neighbor, period) <= allowance { return none }
  var low = day.minute, high = period
  while low < high {
    middle = (low + high) / 2
    if used_by(day, orders, neighbor, middle) > allowance {
      high = middle
    } else {
      low = middle + 1
    }
  }

  low
}
