// One period on the site, a minute at a time.
import json { Json }
import ./clock { Minute, period }
import ./estimate { Estimate, explain }
import ./ground { Neighbor, neighbor_count }
import ./ledger { Ledger, gap_charge }
import ./machines { Machine, MachineSet }
import ./pauses { Pause, Pauses, is_paused, no_pauses }
import ./schedule
import ./screens { Layout, Wall, first_layout, screen_count, walls_of }
import ./world { Observation, World }

// Moving a screen takes a crew away from its work, which loses this many dollars of production.
pub const move_cost = 120

// All that the officer decides.
pub data Orders { pauses: Pauses, layout: Layout }

pub Orders is Json {
  version = 2
  fn upgrade(take old: OrdersV1) -> Orders {
    // Orders count only from the minute when they were given, so this pauses no earlier one.
    Orders { pauses: pauses.all_but(old.running, 0), layout: old.layout }
  }
}

// Orders as they were saved when every pause lasted until the period's end.
data OrdersV1 { running: MachineSet, layout: Layout }
pub OrdersV1 is Json

pub const first_orders = Orders { pauses: no_pauses, layout: first_layout }

pub fn Orders.pause_of(self, machine: Machine) -> Pause? { @pauses[Int(machine)] }

pub fn Orders.with_pause(self, machine: Machine, pause: Pause?) -> Orders {
  claim result.layout == @layout
  claim every other: Machine {
    result.pause_of(other) == if other == machine { pause } else { @pause_of(other) }
  }

  var changed = copy self
  changed.pauses[Int(machine)] = pause
  changed
}

// None of these machines has any pause.
pub fn Orders.spares(self, needed: MachineSet) -> Bool {
  claim result == every machine: Machine { not needed.has(machine) or @pause_of(machine) is none }

  Machine.all.all(machine => not needed.has(machine) or @pause_of(machine) is none)
}

// Restarts a machine that's paused now, and pauses any other for the rest of the day.
pub fn Orders.pressed(self, machine: Machine, now: Minute) -> Orders {
  claim every minute in now..period {
    is_paused(result.pause_of(machine), minute) != is_paused(@pause_of(machine), now)
  }

  is_restart = is_paused(@pause_of(machine), now)
  @with_pause(machine, if is_restart { none } else { pauses.rest_of_day(now) })
}

pub type Day {
  pub readonly world: World,
  pub readonly minute: Minute,
  pub readonly estimate: Estimate,
  pub readonly ledgers: List<Ledger>,
  // Where the screens stood in the latest minute.
  pub readonly layout: Layout,
  // The machines that weren't paused, in each minute so far.
  pub readonly running_by_minute: List<MachineSet>,
  pub readonly lost_to_pauses: Int,
  pub readonly screens_moved: Int,
}
  // No minute is left out of any neighbor's account, even if the meter missed it.
  claim @ledgers.size == neighbor_count
  claim every ledger in @ledgers { ledger.entries.size == @minute }
  claim every i, ledger in @ledgers { ledger.limit == Neighbor.all[i].limit_energy() }
  // The unknown minutes are exactly those in which the meter was out.
  claim every i, ledger in @ledgers {
    every minute, entry in ledger.entries {
      (entry.reading == :unknown) == @world.is_out(Neighbor.all[i], minute)
    }
  }

pub fn Day.new(seed: Int) -> Day {
  Day {
    world: World(seed),
    minute: 0,
    estimate: Estimate(),
    ledgers: Neighbor.all.map(neighbor => Ledger(neighbor.limit_energy())),
    layout: first_layout,
    running_by_minute: [],
    lost_to_pauses: 0,
    screens_moved: 0,
  }
}

pub fn Day.is_over(self) -> Bool { @minute == period }

pub fn Day.ledger(self, neighbor: Neighbor) -> read Ledger { @ledgers[Int(neighbor)] }

pub fn Day.lost(self) -> Int {
  claim result == @lost_to_pauses + 120 * @screens_moved

  @lost_to_pauses + @screens_moved * move_cost
}

// Each run of minutes so far in which a machine was paused.
pub fn Day.past_pauses(self, machine: Machine) -> List<Pause> {
  var runs = List<Pause>()
  for minute, running in @running_by_minute {
    if running.has(machine) { continue }
    if runs.last()?.until == minute {
      runs[runs.size - 1].until += 1
    } else {
      runs.push(Pause { from: minute, until: minute + 1 })
    }
  }

  runs
}

// How many screens would have to be moved. Until the clock goes on, trying a layout is free.
pub fn Day.moves_to(self, layout: Layout) -> Size {
  claim result == range_list(0, screen_count).count(i => layout[i] != @layout[i])

  var moves = 0
  for i in 0..screen_count {
    if layout[i] != @layout[i] { moves += 1 }
  }

  moves
}

pub spec fn earnings_missed(booked: Pauses, minute: Int) -> Int {
  Machine.all.sum(m => if schedule.is_due(m, minute) and is_paused(booked[Int(m)], minute) {
    m.earnings
  } else {
    0
  })
}

// Works one minute under these orders.
pub fn Day.advance(edit self, orders: Orders) {
  spec now = old @minute
  spec running_now = pauses.running_at(orders.pauses, now)
  claim @minute == min(now + 1, period) and identical(@world, old @world)
  claim if now == period { identical(self, old self) }

  // A move is counted once, when the clock goes on, and a pause loses what would have been earned.
  claim if now < period {
    @layout == orders.layout
      and @running_by_minute == old @running_by_minute + [running_now]
      and @lost_to_pauses == old @lost_to_pauses + earnings_missed(orders.pauses, now)
      and @screens_moved == old @screens_moved + old @moves_to(orders.layout)
  }

  // Each account gains just what its own meter reported, and its past stays as it was.
  claim if now < period {
    reported = @world.observe(now, running_now, walls_of(orders.layout)).readings
    every i, ledger in @ledgers {
      ledger.entries[now].reading == reported[i]
        and ledger.entries[..now] == (old @ledgers)[i].entries
    }
  }

  // The harm: a broken meter never makes a neighbor's average look better.
  claim every i, ledger in @ledgers {
    if now < period and @world.is_out(Neighbor.all[i], now) {
      ledger.used * now >= (old @ledgers)[i].used * (now + 1)
    }
  }

  // What take_reading claims holds for the day, since it's given the real minute, and nothing else
  // teaches the estimate.
  claim before take_reading(seen: given, walls: standing) {
    identical(standing, walls_of(orders.layout))
      and identical(given, (old @world).observe(now, running_now, standing))
  }

  claim never uses Estimate.learn except [take_reading]

  if @is_over() { return }
  @screens_moved += @moves_to(orders.layout)
  @layout = orders.layout
  @lost_to_pauses += idle_cost(orders.pauses, @minute)

  walls = walls_of(orders.layout)
  running = pauses.running_at(orders.pauses, @minute)
  @running_by_minute.push(running)
  seen = @world.observe(@minute, running, walls)
  @estimate.age()
  for i in 0..neighbor_count {
    take_reading(edit @ledgers[i], edit @estimate, Neighbor.all[i], seen, walls)
  }

  @minute += 1
}

// A paused machine loses nothing while it wasn't due to work.
fn idle_cost(booked: Pauses, minute: Minute) -> Int {
  claim result == earnings_missed(booked, minute)

  Machine.all
    .filter(machine => is_paused(booked[Int(machine)], minute) and schedule.is_due(machine, minute))
    .sum(machine => machine.earnings)
}

fn take_reading(
  edit ledger: Ledger,
  edit estimate: Estimate,
  neighbor: Neighbor,
  seen: Observation,
  walls: [Wall],
) {
  claim ledger.limit == old ledger.limit and ledger.entries.size == old ledger.entries.size + 1
  claim ledger.entries[..old ledger.entries.size] == old ledger.entries
  claim ledger.entries[old ledger.entries.size].reading == seen.readings[Int(neighbor)]

  claim if seen.readings[Int(neighbor)] == :unknown {
    minute = old ledger.entries.size
    estimated = (old estimate).expected(neighbor, minute, seen.duties, walls)
    ledger.entries[minute].charge == gap_charge(old ledger, estimated)
  }

  claim if seen.readings[Int(neighbor)] == :unknown {
    ledger.used * old ledger.entries.size >= old ledger.used * ledger.entries.size
  }

  // A gap never persuades the console that a machine is quieter than it thought.
  claim if seen.readings[Int(neighbor)] == :unknown { identical(estimate, old estimate) }

  expected = estimate.expected(neighbor, ledger.entries.size, seen.duties, walls)
  match seen.readings[Int(neighbor)] {
    :heard(energy) => {
      estimate.learn(neighbor, expected, energy)
      ledger.record(:heard(energy), explain(expected, energy))
    }
    :unknown => ledger.record(:unknown, expected)
  }
}
