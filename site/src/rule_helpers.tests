// What the tests share for making days, orders and choices. The helpers that drive the
// page are in page_helpers.tests, and the slow sums are in reference.tests.
import ./rules/choice { Choice }
import ./rules/clock { Minute }
import ./rules/day { Day, Orders, first_orders }
import ./rules/ground { point }
import ./rules/machines { Machine, MachineSet, PerMachine, no_machines }
import ./rules/pauses { Pause, all_but }
import ./rules/placing
import ./rules/screens { Layout }
import ./rules/whole_day_advice { whole_day_choices }

// A day's number, for a test that generates one.
pub type Seed = Int where 1 <= it <= 50

// A day with nothing done about the noise.
pub fn untouched_day(minutes: Int, seed: Int = 1) -> Day {
  var day = Day(seed)
  for _ in 0..minutes { day.advance(first_orders) }
  day
}

pub fn set_of(machines: [Machine]) -> MachineSet {
  var set = no_machines
  for machine in machines { set = set.toggled(machine) }
  set
}

// The first orders, with all but these machines paused all day.
pub fn only(running: MachineSet) -> Orders {
  Orders { ..first_orders, pauses: all_but(running, 0) }
}

// Orders of any kind, from numbers that a test has generated.
pub fn any_orders(times: PerMachine<(Minute, Minute)?>, places: [(u8, u8, u8); 3]) -> Orders {
  var orders = first_orders
  for i, pair in times {
    (a, b) = pair else continue
    if a != b {
      orders.pauses[i] = Pause { from: min(a, b), until: max(a, b) }
    }
  }

  for i, (x, y, turn) in places {
    orders.layout[i] = screens.screen_at(point(F64(38 + x % 100), F64(26 + y % 60)), F64(turn))
  }

  orders
}

// The whole-day choices, for the layouts that one search from this one proposes.
pub fn offered_now(day: Day, layout: Layout) -> List<Choice> {
  whole_day_choices(day, placing.proposals(day, layout))
}
