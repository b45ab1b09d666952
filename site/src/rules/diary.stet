// All that it takes to live a day again. The simulation is repeatable, so none of it is kept.
import json { Json }
import ./clock { Minute, at }
import ./day { Day, Orders, first_orders }
import ./machines { MachineSet, no_machines }
import ./screens { Layout, screen_at }

// The officer arrives when the meters already have something to say.
pub const arrival = at(9, minutes: 30)

pub data Change { minute: Minute, orders: Orders }
pub Change is Json

// `proposed`, `timed_layout` and `shown` are what the searches have found, as findings.stet
// explains.
pub data Diary {
  day: Int = 1,
  minute: Minute = arrival,
  changes: List<Change> = [],
  proposed: List<Layout> = [],
  timed_layout: Layout? = none,
  needed: MachineSet = no_machines,
  shown: List<Orders> = [],
}
  where minute >= arrival
    and changes.all(change => change.minute <= minute and is_on_site(change.orders.layout))
    and proposed.all(is_on_site)
    and (timed_layout.map(is_on_site) else true)
    and shown.all(orders => is_on_site(orders.layout))

pub Diary is Json { is_saved = true }

fn is_on_site(layout: Layout) -> Bool {
  layout.all(screen => screen == screen_at(screen.middle(), F64(screen.turn)))
}

pub fn orders_at(changes: [Change], minute: Minute) -> Orders {
  changes.last_where(change => change.minute <= minute)?.orders else first_orders
}

// The harm: no saved day holds an order in wait, to change the plan with nobody asking.
pub proof fn saved_orders_stand(saved: Diary, later: Minute) {
  claim later < saved.minute
    or orders_at(saved.changes, later) == orders_at(saved.changes, saved.minute)
}

// Orders that were changed again within the minute never took effect, so they aren't kept.
pub fn note(edit changes: List<Change>, minute: Minute, orders: Orders) {
  claim every later: Minute { later < minute or orders_at(changes, later) == orders }

  // The harm: a new order never changes the past, so a reload can't undo noise that's been made.
  claim every earlier: Minute {
    earlier >= minute or orders_at(changes, earlier) == orders_at(old changes, earlier)
  }

  changes.retain(change => change.minute < minute)
  changes.push(Change { minute, orders })
}

pub fn Diary.replay(self) -> Day {
  claim result.minute == @minute

  var day = Day(@day)
  while day.minute < @minute { day.advance(orders_at(@changes, day.minute)) }
  day
}
