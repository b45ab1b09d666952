// The choice whose pauses may be of any length. timed_search.stet proposes it, and timed_rule.stet
// has the last word.
import ./choice { Choice }
import ./day { Day, Orders }
import ./forecast { forecast_for, silence_would_do }
import ./machines { MachineSet, no_machines }
import ./pricing { loss_of }
import ./screens { Layout }
import ./timed_rule { can_offer, is_timed_plan, trimmed }
import ./timed_search

// The best that has been found for pauses of any length, with the screens in one of these layouts,
// or among the plans that were `shown` before. Other marks send the search another way, so it may
// not find those again.
pub fn timed_choice(
  day: Day,
  layouts: [Layout],
  needed: MachineSet = no_machines,
  shown: [Orders] = [],
) -> Choice? {
  claim if result is some(choice) {
    choice.kind == :timed
      and choice.orders.spares(needed)
      and silence_would_do(day)
      and choice.forecast == forecast_for(day, choice.orders)
      and choice.loss == loss_of(day, choice.orders)
      and is_timed_plan(day, choice.orders)
  }

  claim every plan in shown {
    if plan.spares(needed) and is_timed_plan(day, plan) {
      result is some(choice) and choice.loss <= loss_of(day, plan)
    }
  }

  var best = orders_for(day, layouts, needed: needed)
  for i, plan in shown {
    invariant if best is some(it) { it.spares(needed) and is_timed_plan(day, it) }
    invariant every earlier in shown[..i] {
      if earlier.spares(needed) and is_timed_plan(day, earlier) {
        best is some(it) and loss_of(day, it) <= loss_of(day, earlier)
      }
    }

    if best is some(it) and loss_of(day, it) <= loss_of(day, plan) { continue }
    if plan.spares(needed) and can_offer(day, plan) { best = plan }
  }

  orders = try best
  Choice(day, orders, forecast_for(day, orders), :timed)
}

// The cheapest timed orders that are found for any of these layouts.
fn orders_for(day: Day, layouts: [Layout], needed: MachineSet = no_machines) -> Orders? {
  claim if result is some(orders) { orders.spares(needed) and is_timed_plan(day, orders) }

  trimmed(day, try timed_search.search(day, layouts, needed: needed))
}
