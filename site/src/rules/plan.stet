// Which machines can keep running until the period ends.
import ./clock { period }
import ./machines { Machine, MachineSet, PerMachine, all_machines, machine_count, no_machines }
import ./sound { Energy }

// The energy that one neighbor has had, and is expected to get in the rest of the period.
pub data Outlook {
  limit: Energy,
  used: Size,
  // What the traffic will add, whatever the officer does.
  street: Size,
  // What each machine will add in the minutes that it works.
  machines: PerMachine<Size>,
}

// `production` is what each machine has still to earn in those minutes.
pub data Forecast { outlooks: List<Outlook>, production: PerMachine<Size> }

// These spec functions state the rule for the claims. They're kept apart from the code below, so
// that one slip can't change both.
pub spec fn total_with(outlook: Outlook, running: MachineSet) -> Int {
  outlook.used
    + outlook.street
    + Machine.all.sum(m => if running.has(m) { outlook.machines[Int(m)] } else { 0 })
}

// A total of at most `limit * period` is an average of at most `limit`.
pub spec fn keeps_limits(forecast: Forecast, running: MachineSet) -> Bool {
  every outlook in forecast.outlooks { total_with(outlook, running) <= outlook.limit * period }
}

pub spec fn production_lost(forecast: Forecast, running: MachineSet) -> Int {
  Machine.all.sum(m => if running.has(m) { 0 } else { forecast.production[Int(m)] })
}

// The energy that the whole period will have had, if all but these machines stop for good.
pub fn Outlook.projected(self, running: MachineSet = all_machines) -> Int {
  claim result == total_with(self, running)

  @used + @street + sum_over(running, @machines)
}

pub fn Outlook.allowance(self) -> Int { @limit * period }

pub fn Outlook.is_within(self, running: MachineSet = all_machines) -> Bool {
  claim result == (total_with(self, running) <= @limit * period)

  @projected(running: running) <= @allowance()
}

// The forecast leans loud, so a limit that's at risk may yet be kept.
pub type Prospect = within_reach | at_risk | too_late

pub fn Outlook.prospect(self) -> Prospect {
  // The harm: nobody is given up on while they have any allowance left.
  claim (result == :too_late) == (@used > @limit * period)
  claim (result == :within_reach) == (total_with(self, no_machines) <= @limit * period)

  if @used > @allowance() { return :too_late }
  if @is_within(running: no_machines) { :within_reach } else { :at_risk }
}

pub fn Forecast.is_within(self, running: MachineSet = all_machines) -> Bool {
  claim result == keeps_limits(self, running)

  // A silent site is the quietest.
  claim if result { keeps_limits(self, no_machines) }

  @outlooks.all(outlook => outlook.is_within(running: running))
}

pub fn Forecast.loss(self, running: MachineSet) -> Int {
  claim result == production_lost(self, running)

  @production.sum() - sum_over(running, @production)
}

pub fn sum_over(set: MachineSet, amounts: PerMachine<Size>) -> Int {
  claim result == Machine.all.sum(m => if set.has(m) { amounts[Int(m)] } else { 0 })

  var total = 0
  for machine in Machine.all {
    if set.has(machine) { total += amounts[Int(machine)] }
  }

  total
}

// A set that only just fits would be over again at the next loud minute. So the console recommends
// one that leaves this many minutes' allowance to spare, which is 2%, or about 0.1 dB.
const margin_minutes = 12

pub fn Outlook.allowance_with_margin(self) -> Int { @limit * (period - margin_minutes) }

pub spec fn leaves_margin(forecast: Forecast, running: MachineSet) -> Bool {
  every outlook in forecast.outlooks {
    total_with(outlook, running) * 100 <= outlook.limit * period * 98
  }
}

pub fn Forecast.has_margin(self, running: MachineSet = all_machines) -> Bool {
  claim result == leaves_margin(self, running)

  @leaves(margin_minutes, running)
}

// Of the sets that have the needed machines, the cheapest that leaves a margin, or failing that,
// the cheapest that keeps the limits at all.
pub fn Forecast.recommended_set(self, needed: MachineSet = no_machines) -> MachineSet? {
  claim if result is some(best) { best.has_all(needed) and keeps_limits(self, best) }
  claim (result is none) == not keeps_limits(self, needed)
  claim every other: MachineSet {
    not (other.has_all(needed) and keeps_limits(self, other)) or result is not none
  }

  claim every other: MachineSet {
    not (other.has_all(needed) and leaves_margin(self, other))
      or (result is some(best)
        and leaves_margin(self, best)
        and production_lost(self, best) <= production_lost(self, other))
  }

  // Even where no set leaves the margin, it's the cheapest that keeps the limits.
  claim if result is some(best) and not leaves_margin(self, best) {
    every other: MachineSet {
      not (other.has_all(needed) and keeps_limits(self, other))
        or production_lost(self, best) <= production_lost(self, other)
    }
  }

  // The harm: no machine is paused for nothing. Restarting any one of them would use up the margin.
  claim if result is some(best) {
    every machine: Machine {
      best.has(machine) or not leaves_margin(self, best.toggled(machine))
    }
  }

  // The harm: nothing is recommended once a neighbor has had more than a whole period's noise.
  claim if @outlooks.any(outlook => outlook.used > outlook.limit * period) { result is none }

  if @best_set(margin_minutes, needed) is some(best) {
    prove every machine: Machine {
      best.has(machine) or not @allows(margin_minutes, needed, best.toggled(machine))
    } by {
      restarting_wins(self, best, machine)
    }

    prove every machine: Machine { best.has(machine) or best.toggled(machine).has_all(needed) }
    return best
  }

  narrow = try @cheapest_set(needed)
  prove every machine: Machine {
    narrow.has(machine) or narrow.toggled(machine).has_all(needed)
  }

  narrow
}

proof fn restarting_wins(forecast: Forecast, set: MachineSet, machine: Machine) {
  claim set.has(machine) or set.toggled(machine).bits > set.bits
  claim set.has(machine)
    or production_lost(forecast, set.toggled(machine)) <= production_lost(forecast, set)
}

// The cheapest set that has the needed machines and keeps the limits, however narrowly.
pub fn Forecast.cheapest_set(self, needed: MachineSet) -> MachineSet? {
  claim if result is some(best) { best.has_all(needed) and keeps_limits(self, best) }
  claim (result is none) == not keeps_limits(self, needed)
  claim every other: MachineSet {
    not (other.has_all(needed) and keeps_limits(self, other))
      or (result is some(best) and production_lost(self, best) <= production_lost(self, other))
  }

  @best_set(0, needed)
}

// Whether every neighbor is left with a margin of this many minutes' allowance.
fn Forecast.leaves(self, margin: u8, running: MachineSet) -> Bool {
  @outlooks.all(
    outlook => outlook.projected(running: running) <= outlook.limit * (period - Int(margin))
  )
}

fn Forecast.allows(self, margin: u8, needed: MachineSet, running: MachineSet) -> Bool {
  running.has_all(needed) and @leaves(margin, running)
}

fn Forecast.best_set(self, margin: u8, needed: MachineSet) -> MachineSet? {
  claim if result is some(best) { @allows(margin, needed, best) }
  claim every other: MachineSet {
    not @allows(margin, needed, other)
      or (result is some(best) and production_lost(self, best) <= production_lost(self, other))
  }

  claim if result is some(best) {
    every other: MachineSet {
      other.bits <= best.bits
        or not @allows(margin, needed, other)
        or production_lost(self, best) < production_lost(self, other)
    }
  }

  // A set comes after all of its subsets, and wins a tie, so no machine is paused for nothing.
  var best: MachineSet? = none, least = Int.max_value()
  for bits in 0..256 {
    invariant if best is some(found) {
      @allows(margin, needed, found) and least == production_lost(self, found)
    } else {
      least == Int.max_value()
    }

    invariant every other: MachineSet {
      other.bits >= bits
        or not @allows(margin, needed, other)
        or (best is not none and least <= production_lost(self, other))
    }

    invariant if best is some(found) {
      found.bits < bits and every other: MachineSet {
        not (found.bits < other.bits < bits)
          or not @allows(margin, needed, other)
          or least < production_lost(self, other)
      }
    }

    running = MachineSet { bits: u8(bits) }
    loss = @loss(running)
    if loss <= least and @allows(margin, needed, running) { (best, least) = (running, loss) }
  }

  best
}

spec fn fits(forecasts: [Forecast], running: MachineSet) -> Bool {
  any forecast in forecasts { keeps_limits(forecast, running) }
}

// Takes the wanted machines in order, and keeps each that one of the forecasts still has room for.
pub fn fitting(forecasts: [Forecast], wanted: MachineSet) -> MachineSet {
  claim wanted.has_all(result)
  claim if fits(forecasts, wanted) { result == wanted }
  claim result == no_machines or fits(forecasts, result)
  claim every it: Machine {
    if wanted.has(it) and not result.has(it) { not fits(forecasts, result.toggled(it)) }
  }

  var kept = no_machines
  for i, machine in Machine.all {
    invariant every it: Machine {
      if kept.has(it) { wanted.has(it) and Int(it) < i }
    }

    // What's been kept fits, and nothing that's been passed over could be added to it.
    invariant kept == no_machines or fits(forecasts, kept)
    invariant every it: Machine {
      if Int(it) < i and wanted.has(it) and not kept.has(it) {
        not fits(forecasts, kept.toggled(it))
      }
    }

    more = kept.toggled(machine)
    if wanted.has(machine) and forecasts.any(it => it.is_within(running: more)) {
      prove every it: Machine {
        if not more.has(it) and fits(forecasts, more.toggled(it)) {
          fits(forecasts, kept.toggled(it))
        }
      } by {
        fewer_fit_too(forecasts, kept.toggled(it), more.toggled(it))
      }

      kept = more
    }
  }

  prove every it: Machine {
    if wanted.has(it) and not kept.has(it) { not fits(forecasts, wanted) }
  }

  proof machines.sets_are_their_members(kept, wanted)
  kept
}

proof fn fewer_fit_too(forecasts: [Forecast], fewer: MachineSet, more: MachineSet) {
  claim if more.has_all(fewer) and fits(forecasts, more) { fits(forecasts, fewer) }
}
