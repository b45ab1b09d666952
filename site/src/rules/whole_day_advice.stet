// The choices that pause machines from now until the period ends.
import ./choice { Choice, is_cheapest_first }
import ./day { Day, Orders, move_cost }
import ./forecast { forecast_for, silence_would_do, unpaused_forecast }
import ./machines { Machine, MachineSet, all_machines, no_machines }
import ./pauses { rest_of_day }
import ./plan { keeps_limits, production_lost, total_with }
import ./pricing { loss_of, worthwhile_saving }
import ./schedule { pause_cost }
import ./screens { Layout }

// The orders that keep just these machines at work for the rest of the day.
pub fn whole_day(day: Day, layout: Layout, running: MachineSet) -> Orders {
  Orders { pauses: pauses.all_but(running, day.minute), layout }
}

// The best that whole-day pauses can do with the screens in this layout, and none for the needed
// machines.
pub fn choice_with(
  day: Day,
  layout: Layout,
  needed: MachineSet = no_machines,
  wants_margin: Bool = true,
) -> Choice? {
  spec ahead = unpaused_forecast(day, layout)
  spec best = if wants_margin {
    ahead.recommended_set(needed: needed)
  } else {
    ahead.cheapest_set(needed)
  }

  claim (result is none) == (best is none)
  claim (result is none) == not keeps_limits(ahead, needed)
  claim if needed == no_machines { (result is none) == not silence_would_do(day) }
  claim if result is some(choice) {
    best is some(set)
      and silence_would_do(day)
      and choice.orders.spares(needed)
      and choice.kind == (if wants_margin { :whole_day } else { :no_margin })
      and choice.orders == whole_day(day, layout, set)
      and choice.forecast == forecast_for(day, choice.orders)
      and choice.loss == loss_of(day, choice.orders)
      and choice.loss == production_lost(ahead, set) + day.moves_to(layout) * move_cost
  }

  unpaused = unpaused_forecast(day, layout)
  running = try (if wants_margin {
    unpaused.recommended_set(needed: needed)
  } else {
    unpaused.cheapest_set(needed)
  })

  orders = whole_day(day, layout, running)
  forecast = forecast_for(day, orders)

  // Whole-day pauses are forecast and priced just as the set that they leave running is.
  prove every m: Machine {
    orders.pause_of(m) == if running.has(m) { none } else { rest_of_day(day.minute) }
  }

  prove every m: Machine {
    running.has(m) or schedule.work_left(m, day.minute, orders.pause_of(m)).is_empty()
  }

  prove every i, outlook in forecast.outlooks {
    every m: Machine {
      outlook.machines[Int(m)]
        == if running.has(m) { unpaused.outlooks[i].machines[Int(m)] } else { 0 }
    }
  }

  prove every i, outlook in forecast.outlooks {
    total_with(outlook, all_machines) == total_with(unpaused.outlooks[i], running)
  }

  prove every m: Machine {
    pause_cost(m, day.minute, orders.pause_of(m))
      == if running.has(m) { 0 } else { unpaused.production[Int(m)] }
  }

  prove keeps_limits(forecast, all_machines)
  prove keeps_limits(forecast, no_machines)
  prove Machine.all.sum(m => pause_cost(m, day.minute, orders.pause_of(m)))
    == production_lost(unpaused, running)
  prove orders.spares(needed)
  offer = Choice(day, orders, forecast, if wants_margin { :whole_day } else { :no_margin })
  prove offer.loss == production_lost(unpaused, running) + day.moves_to(layout) * move_cost
  offer
}

// The whole-day choices, with the cheapest first. `layouts` should begin with the present one and
// go on to those that move more screens. Each is offered only if it's cheaper than all before it.
pub fn whole_day_choices(
  day: Day,
  layouts: [Layout],
  needed: MachineSet = no_machines,
) -> List<Choice> {
  claim every choice in result { keeps_limits(forecast_for(day, choice.orders), all_machines) }

  // Each is the best for one of these layouts, at its true price.
  claim every choice in result {
    layouts.has(choice.orders.layout)
      and choice_with(day, choice.orders.layout, needed: needed) == choice
  }

  claim result.is_empty()
    == every layout in layouts { not keeps_limits(unpaused_forecast(day, layout), needed) }
  claim result.is_empty() or silence_would_do(day)
  claim if needed == no_machines {
    result.is_empty() == (layouts.is_empty() or not silence_would_do(day))
  }

  claim is_cheapest_first(result)
  claim every layout in layouts {
    if choice_with(day, layout, needed: needed) is some(other) {
      result.size > 0 and result[0].loss <= other.loss
    }
  }

  var found = List<Choice>()
  for layout in layouts {
    choice = choice_with(day, layout, needed: needed) else continue
    if found.is_empty() or choice.loss < found[0].loss { found.insert(0, choice) }
  }

  found
}

// The cheapest set that keeps the limits with these screens, if it costs enough less than `least`.
pub fn without_margin(
  day: Day,
  layout: Layout,
  least: Int,
  needed: MachineSet = no_machines,
) -> Choice? {
  claim if result is some(choice) {
    choice.kind == :no_margin
      and choice.orders.layout == layout
      and choice.orders.spares(needed)
      and choice.forecast == forecast_for(day, choice.orders)
      and choice.loss == loss_of(day, choice.orders)
      and keeps_limits(choice.forecast, all_machines)
      and choice.loss <= least - 300
  }

  claim every running: MachineSet {
    ahead = unpaused_forecast(day, layout)
    loss = production_lost(ahead, running) + day.moves_to(layout) * move_cost
    if running.has_all(needed) and keeps_limits(ahead, running) and loss <= least - 300 {
      result is some(choice) and choice.loss <= loss
    }
  }

  choice = try choice_with(day, layout, needed: needed, wants_margin: false)
  if least - choice.loss < worthwhile_saving { none } else { choice }
}
