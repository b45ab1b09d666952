// Which machines can keep running until the period ends.
import ./clock { period }
import ./machines { Machine, MachineSet, PerMachine, machine_count }
import ./sound { Energy }

// The energy that one neighbor has had, and is expected to get in the rest of the period.
pub data Outlook {
  limit: Energy,
  used: Size,
  // What will come whatever the officer does.
  unavoidable: Size,
  // What each machine will add if it keeps to its schedule.
  machines: PerMachine<Size>,
}

// `production` is what each machine has still to earn.
pub data Forecast { outlooks: List<Outlook>, production: PerMachine<Size> }

// The rule, as the claims state it. A total of at most `limit * period` is an average of at most
// `limit`. It's kept apart from the code below, so that one slip can't change both.
pub spec fn keeps_limits(forecast: Forecast, running: MachineSet) -> Bool {
  every outlook in forecast.outlooks {
    outlook.used
        + outlook.unavoidable
        + Machine.all.sum(m => if running.has(m) { outlook.machines[Int(m)] } else { 0 })
      <= outlook.limit * period
  }
}

pub spec fn production_lost(forecast: Forecast, running: MachineSet) -> Int {
  Machine.all.sum(m => if running.has(m) { 0 } else { forecast.production[Int(m)] })
}

// The energy that the whole period will have had, if just these machines run from now on.
pub fn Outlook.projected(self, running: MachineSet) -> Int {
  @used + @unavoidable + sum_over(running, @machines)
}

pub fn Outlook.allowance(self) -> Int { @limit * period }

pub fn Outlook.is_within(self, running: MachineSet) -> Bool { @projected(running) <= @allowance() }

pub fn Forecast.is_within(self, running: MachineSet) -> Bool {
  claim result == keeps_limits(self, running)

  @outlooks.all(outlook => outlook.is_within(running))
}

pub fn Forecast.loss(self, running: MachineSet) -> Int {
  claim result == production_lost(self, running)

  @production.sum() - sum_over(running, @production)
}

fn sum_over(set: MachineSet, amounts: PerMachine<Size>) -> Int {
  var total = 0
  for machine in Machine.all {
    if set.has(machine) { total += amounts[Int(machine)] }
  }

  total
}

// The set that loses the least production while keeping every limit, if there is one.
pub fn Forecast.best_set(self) -> MachineSet? {
  claim if result is some(best) { keeps_limits(self, best) }
  claim every other: MachineSet {
    not keeps_limits(self, other)
      or (result is some(best) and production_lost(self, best) <= production_lost(self, other))
  }

  // The harm: nothing is recommended once a neighbor has had more than a whole period's noise.
  claim if @outlooks.any(outlook => outlook.used > outlook.limit * period) { result is none }

  // A set comes after all of its subsets, and wins a tie, so no machine is paused for nothing.
  var best: MachineSet? = none, least = Int.max_value()
  for bits in 0..256 {
    invariant if best is some(found) {
      keeps_limits(self, found) and least == production_lost(self, found)
    } else {
      least == Int.max_value()
    }

    invariant every other: MachineSet {
      other.bits >= bits
        or not keeps_limits(self, other)
        or (best is not none and least <= production_lost(self, other))
    }

    running = MachineSet { bits: u8(bits) }
    loss = @loss(running)
    if loss <= least and @is_within(running) { (best, least) = (running, loss) }
  }

  best
}
