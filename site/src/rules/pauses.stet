// When each machine is told to stand still.
import json { Json }
import ./clock { Minute, period }
import ./machines { Machine, MachineSet, PerMachine, machine_count, no_machines, per_machine }

// The machine is paused in the minute `from`, and works again in the minute `until`.
pub data Pause { from: Minute, until: Minute } where from < until
pub Pause is Json

pub type Refusal = no_time | no_work_left | starts_too_soon | ends_too_soon | ends_too_late

pub type Pauses = PerMachine<Pause?>

pub const no_pauses: Pauses = [none; machine_count]

pub fn is_paused(pause: Pause?, minute: Int) -> Bool {
  pause is some(it) and it.from <= minute < it.until
}

// The machines that aren't paused in this minute, whether or not they're due.
pub fn running_at(pauses: Pauses, minute: Int) -> MachineSet {
  claim every machine: Machine {
    result.has(machine) != is_paused(pauses[Int(machine)], minute)
  }

  var running = no_machines
  for machine in Machine.all {
    if not is_paused(pauses[Int(machine)], minute) { running = running.toggled(machine) }
  }

  running
}

// The part of a pause that's still to come.
pub fn left_of(pause: Pause?, now: Minute) -> Pause? {
  claim every minute: Minute {
    is_paused(result, minute) == (minute >= now and is_paused(pause, minute))
  }

  Pause { from, until } = try pause
  if until <= now { none } else { Pause { from: max(from, now), until } }
}

pub fn rest_of_day(now: Minute) -> Pause? {
  claim every minute: Minute { is_paused(result, minute) == (now <= minute < 600) }

  if now == period { none } else { Pause { from: now, until: period } }
}

// Pauses every machine but these, from now until the period ends.
pub fn all_but(running: MachineSet, now: Minute) -> Pauses {
  claim every machine: Machine {
    result[Int(machine)] == if running.has(machine) { none } else { rest_of_day(now) }
  }

  per_machine(machine => if running.has(machine) { none } else { rest_of_day(now) })
}
