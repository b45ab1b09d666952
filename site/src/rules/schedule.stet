// Where each machine is due to work, and when. The console knows all of this in advance.
import math { tau }
import ./clock { Minute, at, period }
import ./ground { Point, point }
import ./machines { Machine }
import ./pauses { Pause, Refusal, is_paused }

// A spell of work. A breaker or a drill has a spot, and a truck drives laps of the haul road.
pub data Stint { from: Minute, until: Minute, spot: Point? }

// Times are written as on a timesheet, so 1130 is half past eleven.
fn stint(from: Int, until: Int, spot: Point?) -> Stint {
  Stint {
    from: at(from / 100, minutes: from % 100),
    until: at(until / 100, minutes: until % 100),
    spot,
  }
}

const timetable: List<List<Stint>> = Machine.all.map(machine => match machine {
  :breaker_1 => [
    stint(800, 1130, point(70, 38)),
    stint(1140, 1500, point(124, 44)),
    stint(1510, 1800, point(94, 37)),
  ]
  :breaker_2 => [stint(830, 1230, point(52, 62)), stint(1240, 1730, point(110, 78))]
  :breaker_3 => [stint(1020, 1400, point(124, 72)), stint(1410, 1800, point(50, 45))]
  :drill_1 => [stint(800, 1300, point(106, 36)), stint(1310, 1800, point(128, 58))]
  :drill_2 => [stint(815, 1300, point(92, 78)), stint(1310, 1800, point(60, 34))]
  :drill_3 => [stint(900, 1330, point(47, 35)), stint(1340, 1700, point(76, 79))]
  :truck_1 => [stint(800, 1800, none)]
  :truck_2 => [stint(930, 1700, none)]
})

pub fn stints(machine: Machine) -> [Stint] { timetable[Int(machine)] }

pub fn is_due(machine: Machine, minute: Int) -> Bool {
  stints(machine).any(it => it.from <= minute < it.until)
}

pub fn next_stint(machine: Machine, minute: Int) -> Stint? {
  stints(machine).first_where(it => it.from > minute)
}

pub spec fn works(machine: Machine, pause: Pause?, minute: Int) -> Bool {
  is_due(machine, minute) and not is_paused(pause, minute)
}

// The parts of a machine's stints that are still to come, and that its pause leaves it. Both the
// forecast of its noise and the price of its pause are worked out from these.
pub fn work_left(machine: Machine, now: Minute, pause: Pause?) -> List<Stint> {
  // A minute is in just one part if the machine will work then, and otherwise in none.
  claim every minute: Minute {
    result.count(it => it.from <= minute < it.until)
      == if minute >= now and works(machine, pause, minute) { 1 } else { 0 }
  }

  claim every it in result { now <= it.from < it.until }
  claim if now == period or (pause is some(it) and it.from <= now and it.until == period) {
    result.is_empty()
  }

  (stop, restart) = if pause is some(it) { (it.from, it.until) } else { (period, period) }
  var parts = List<Stint>()
  for it in stints(machine) {
    from = max(it.from, now)
    if from < min(it.until, stop) { parts.push(Stint { ..it, from, until: min(it.until, stop) }) }
    if max(from, restart) < it.until { parts.push(Stint { ..it, from: max(from, restart) }) }
  }

  parts
}

pub fn minutes_left(machine: Machine, now: Minute, pause: Pause? = none) -> Size {
  claim result == range_list(now, period).count(minute => works(machine, pause, minute))

  parts = work_left(machine, now, pause)
  proof parts_add_up(parts, machine, pause, now)
  parts.sum(it => it.until - it.from)
}

// How much of its remaining work a machine does.
pub type Workload = full | part | off

pub fn workload(machine: Machine, now: Minute, pause: Pause?) -> Workload {
  minutes = minutes_left(machine, now, pause: pause)
  if minutes == 0 { return :off }
  if minutes < minutes_left(machine, now) { :part } else { :full }
}

spec fn length_from(part: Stint, start: Int) -> Int { max(part.until - max(part.from, start), 0) }

// Parts that have each working minute once are as long as there are such minutes.
proof fn parts_add_up(parts: [Stint], machine: Machine, pause: Pause?, start: Minute) {
  require every minute in start..period {
    parts.count(it => it.from <= minute < it.until)
      == if works(machine, pause, minute) { 1 } else { 0 }
  }

  claim parts.sum(it => length_from(it, start))
    == range_list(start, period).count(minute => works(machine, pause, minute))
  decreases period - start

  if start < period {
    parts_add_up(parts, machine, pause, start + 1)
    a_minute_less(parts, start)
  }
}

proof fn a_minute_less(parts: [Stint], minute: Int) {
  claim parts.sum(it => length_from(it, minute))
    == parts.sum(it => length_from(it, minute + 1))
      + parts.count(it => it.from <= minute < it.until)
}

// The pause with these times, if it can be booked.
pub fn pause_for(machine: Machine, now: Minute, from: Int, until: Int) -> Pause {
  claim succeeds == (minutes_left(machine, now) > 0 and now <= from < until <= 600)
  claim if succeeds { result.from == from and result.until == until }

  if minutes_left(machine, now) == 0 { fail Refusal.no_work_left }
  if from < now { fail Refusal.starts_too_soon }
  if until <= from { fail Refusal.ends_too_soon }
  if until > period { fail Refusal.ends_too_late }
  Pause { from, until }
}

pub spec fn idle_earnings(machine: Machine, now: Minute, pause: Pause?) -> Int {
  range_list(now, period).sum(minute => if is_due(machine, minute) and is_paused(pause, minute) {
    machine.earnings
  } else {
    0
  })
}

// The production that a pause loses from now on.
pub fn pause_cost(machine: Machine, now: Minute, pause: Pause?) -> Int {
  claim result == idle_earnings(machine, now, pause)

  prove idle_earnings(machine, now, pause)
    == machine.earnings * range_list(now, period)
      .count(minute => is_due(machine, minute) and is_paused(pause, minute))
  machine.earnings * (minutes_left(machine, now) - minutes_left(machine, now, pause: pause))
}

// The haul road is an ellipse.
pub const haul_middle = point(88, 58)
pub const haul_radii = point(25, 10)
const lap_minutes = 24

// The trucks keep half a lap apart.
fn on_haul_road(truck: Machine, minute: Int) -> Point {
  angle = tau * (F64(minute % lap_minutes) / F64(lap_minutes) + F64(Int(truck) % 2) / 2.0)
  haul_middle + point(haul_radii.x * angle.cos(), haul_radii.y * angle.sin())
}

// Between two stints, a machine crawls from one spot to the next.
pub fn place(machine: Machine, minute: Int) -> Point {
  latest = stints(machine).last_where(it => it.from <= minute) else stints(machine)[0]
  spot = latest.spot else return on_haul_road(machine, minute)
  if minute <= latest.until { return spot }
  next = next_stint(machine, minute) else return spot
  spot
    + ((next.spot else spot) - spot) * (F64(minute - latest.until) / F64(next.from - latest.until))
}

// The time that a machine will spend working in one place.
pub data Visit { place: Point, minutes: Int }

// All the work that a machine has left. A truck's minutes are gathered by their place in the lap.
pub fn visits_left(machine: Machine, now: Minute, pause: Pause?) -> List<Visit> {
  claim if work_left(machine, now, pause).is_empty() { result.is_empty() }
  claim result.sum(visit => visit.minutes)
    == work_left(machine, now, pause).sum(it => it.until - it.from)

  var visits = List<Visit>()
  parts = work_left(machine, now, pause)
  for i, it in parts {
    invariant visits.sum(visit => visit.minutes) == parts[..i].sum(part => part.until - part.from)

    minutes = it.until - it.from
    lap = if it.spot is none { lap_minutes } else { 1 }
    spec before = visits.sum(visit => visit.minutes)
    for step in 0..min(lap, minutes) {
      invariant visits.sum(visit => visit.minutes)
        == before + step * (minutes / lap) + min(step, minutes % lap)

      visits.push(Visit {
        place: place(machine, it.from + step),
        minutes: (minutes - step).ceil_div(lap),
      })
    }
  }

  visits
}
