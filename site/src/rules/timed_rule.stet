// What a timed plan has to be, whatever the search proposes.
import ./clock { Minute }
import ./day { Day, Orders }
import ./forecast { forecast_for }
import ./machines { Machine, all_machines }
import ./pauses { Pause }
import ./plan { leaves_margin }

// A timed plan pauses machines for whole slots. The first slot begins now, and each ends when the
// clock comes to a multiple of this many minutes.
pub const slot_minutes = 10

// These spec functions state the rule for the claims, with its figures written out.
pub spec fn is_in_whole_slots(orders: Orders, now: Minute) -> Bool {
  every machine: Machine {
    if orders.pause_of(machine) is some(it) {
      (it.from == now or (it.from > now and it.from % 10 == 0)) and it.until % 10 == 0
    }
  }
}

pub spec fn has_margin(day: Day, orders: Orders) -> Bool {
  leaves_margin(forecast_for(day, orders), all_machines)
}

// The pause couldn't be dropped, or shortened by a slot at either end, and leave the margin.
pub spec fn needs_pause(day: Day, orders: Orders, machine: Machine) -> Bool {
  if orders.pause_of(machine) is some(it) {
    (second, last) = (it.from - it.from % 10 + 10, it.until - 10)
    not has_margin(day, orders.with_pause(machine, none))
      and (second >= it.until
        or not has_margin(day, orders.with_pause(machine, Pause { ..it, from: second })))
      and (last <= it.from
        or not has_margin(day, orders.with_pause(machine, Pause { ..it, until: last })))
  }
}

pub spec fn needs_every_pause(day: Day, orders: Orders) -> Bool {
  every machine: Machine { needs_pause(day, orders, machine) }
}

pub spec fn is_timed_plan(day: Day, orders: Orders) -> Bool {
  has_margin(day, orders)
    and is_in_whole_slots(orders, day.minute)
    and needs_every_pause(day, orders)
}

spec fn adds_no_pause(before: Orders, after: Orders) -> Bool {
  every machine: Machine {
    if before.pause_of(machine) is none { after.pause_of(machine) is none }
  }
}

// Whether orders that don't come from the search, such as a saved day's, would do as a timed plan.
pub fn can_offer(day: Day, orders: Orders) -> Bool {
  claim result == is_timed_plan(day, orders)

  Machine.all.all(it => fills_whole_slots(orders.pause_of(it), day.minute))
    and forecast_for(day, orders).has_margin()
    and shortened(day, orders) is none
}

fn fills_whole_slots(pause: Pause?, now: Minute) -> Bool {
  Pause { from, until } = pause else return true
  (from == now or (from > now and from % slot_minutes == 0)) and until % slot_minutes == 0
}

// The search has rounded its sums, so the forecast itself has the last word.
pub fn trimmed(day: Day, proposed: Orders) -> Orders? {
  claim if result is some(orders) { adds_no_pause(proposed, orders) }
  claim if result is some(orders) {
    has_margin(day, orders)
      and needs_every_pause(day, orders)
      and if is_in_whole_slots(proposed, day.minute) { is_in_whole_slots(orders, day.minute) }
  }

  if not forecast_for(day, proposed).has_margin() { return none }
  var orders = copy proposed
  while shortened(day, orders) is some(shorter) { orders = shorter }
  orders
}

// These orders with one pause dropped or shortened, if that leaves the margin.
fn shortened(day: Day, orders: Orders) -> Orders? {
  claim if result is some(shorter) { adds_no_pause(orders, shorter) }
  claim match result {
    some(shorter) => has_margin(day, shorter)
      and not needs_every_pause(day, orders)
      and if is_in_whole_slots(orders, day.minute) { is_in_whole_slots(shorter, day.minute) }
    none => needs_every_pause(day, orders)
  }

  for i, machine in Machine.all {
    invariant every done in Machine.all[..i] { needs_pause(day, orders, done) }

    pause = orders.pause_of(machine) else continue
    later = between((pause.from / slot_minutes + 1) * slot_minutes, pause.until)
    sooner = between(pause.from, pause.until - slot_minutes)
    for shorter in [none, later, sooner] {
      other = orders.with_pause(machine, shorter)
      if forecast_for(day, other).has_margin() { return other }
    }
  }

  none
}

fn between(from: Int, until: Int) -> Pause? {
  if from < until { Pause { from, until } } else { none }
}
