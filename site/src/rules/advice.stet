// The choices that the console recommends, and how the officer's own plan compares with them.
import ./clock { Minute }
import ./day { Day, Orders, move_cost }
import ./deadline
import ./forecast { forecast_for, unpaused_forecast }
import ./ground { neighbor_count }
import ./machines { Machine, MachineSet, all_machines, no_machines }
import ./pauses
import ./plan { Forecast, keeps_limits, production_lost }
import ./schedule { pause_cost }
import ./screens { Layout }
import ./timed

// Orders that can be recommended, and their forecast. `loss` is the production that they'd lose
// from now on.
pub type Choice {
  pub readonly orders: Orders,
  pub readonly forecast: Forecast,
  pub readonly loss: Int,
  pub readonly is_timed: Bool = false,
}
  claim keeps_limits(@forecast, all_machines)

// What these orders lose if they stand until the period ends, with the screens that they move.
pub fn loss_of(day: Day, orders: Orders) -> Int {
  Machine.all.sum(it => pause_cost(it, day.minute, orders.pause_of(it)))
    + day.moves_to(orders.layout) * move_cost
}

// The orders that keep just these machines at work for the rest of the day.
pub fn whole_day(day: Day, layout: Layout, running: MachineSet) -> Orders {
  Orders { pauses: pauses.all_but(running, day.minute), layout }
}

// The best that whole-day pauses can do with the screens in this layout.
pub fn choice_with(day: Day, layout: Layout) -> Choice? {
  spec best = unpaused_forecast(day, layout).recommended_set()
  claim (result is none) == (best is none)
  claim if result is some(choice) {
    best is some(running)
      and not choice.is_timed
      and choice.orders == whole_day(day, layout, running)
      and choice.forecast == forecast_for(day, choice.orders)
      and choice.loss == loss_of(day, choice.orders)
  }

  orders = whole_day(day, layout, try unpaused_forecast(day, layout).recommended_set())
  Choice { orders, forecast: forecast_for(day, orders), loss: loss_of(day, orders) }
}

// The best that has been found for pauses of any length, with the screens in one of these layouts.
pub fn timed_choice(day: Day, layouts: [Layout]) -> Choice? {
  claim if result is some(choice) {
    choice.is_timed
      and choice.forecast == forecast_for(day, choice.orders)
      and choice.loss == loss_of(day, choice.orders)
      and timed.has_margin(day, choice.orders)
      and timed.is_on_marks(choice.orders, day.minute)
      and timed.is_needed(day, choice.orders)
  }

  orders = try timed.orders_for(day, layouts)
  Choice { orders, forecast: forecast_for(day, orders), loss: loss_of(day, orders), is_timed: true }
}

pub spec fn is_cheapest_first(listed: [Choice]) -> Bool {
  every later in 0..listed.size {
    every earlier in 0..later { listed[earlier].loss < listed[later].loss }
  }
}

// The whole-day choices, with the cheapest first. `layouts` should begin with the present one and
// go on to those that move more screens. Each is offered only if it's cheaper than all before it.
pub fn choices(day: Day, layouts: [Layout]) -> List<Choice> {
  claim every choice in result { keeps_limits(forecast_for(day, choice.orders), all_machines) }

  // Each is the best for one of these layouts, at its true price.
  claim every choice in result {
    layouts.has(choice.orders.layout) and choice_with(day, choice.orders.layout) == choice
  }

  claim is_cheapest_first(result)
  claim every layout in layouts {
    if choice_with(day, layout) is some(other) { result.size > 0 and result[0].loss <= other.loss }
  }

  var found = List<Choice>()
  for layout in layouts {
    choice = choice_with(day, layout) else continue
    if found.is_empty() or choice.loss < found[0].loss { found.insert(0, choice) }
  }

  found
}

// A saving of less than this many dollars isn't worth a stop, or doing without the margin.
const worthwhile_saving = 300

// The cheapest set that keeps the limits with these screens, if it costs enough less than `least`.
pub fn without_margin(day: Day, layout: Layout, least: Int) -> Choice? {
  claim if result is some(choice) {
    choice.orders.layout == layout
      and choice.forecast == forecast_for(day, choice.orders)
      and choice.loss == loss_of(day, choice.orders)
      and choice.loss <= least - 300
  }

  claim every running: MachineSet {
    other = whole_day(day, layout, running)
    loss = loss_of(day, other)
    if keeps_limits(forecast_for(day, other), all_machines) and loss <= least - 300 {
      result is some(choice) and choice.loss <= loss
    }
  }

  orders = whole_day(day, layout, try unpaused_forecast(day, layout).cheapest_set())
  loss = loss_of(day, orders)
  if least - loss < worthwhile_saving { return none }
  Choice { orders, forecast: forecast_for(day, orders), loss }
}

pub type Standing = within | could_save | over | beyond_help

pub fn standing(is_within: Bool, loss: Int, offered: [Choice]) -> Standing {
  // The harm: a plan that breaks a limit is never called compliant.
  claim (result is :within | :could_save) == is_within
  claim (result == :beyond_help) == (not is_within and offered.is_empty())

  // The figure is written out, so that a change to the constant can't change the rule unnoticed.
  claim (result == :could_save)
    == (is_within and offered.size > 0 and loss - offered[0].loss >= 300)

  if offered.is_empty() {
    return if is_within { :within } else { :beyond_help }
  }

  if not is_within { return :over }
  if loss - offered[0].loss >= worthwhile_saving { :could_save } else { :within }
}

// All that the officer is told about their orders.
pub type Review {
  pub readonly minute: Minute,
  pub readonly forecast: Forecast,
  pub readonly is_within: Bool,
  pub readonly loss: Int,
  pub readonly choices: List<Choice>,
  // This is kept apart from the ordinary choices, since it has no say in the standing.
  pub readonly no_margin: Choice?,
  pub readonly standing: Standing,
  pub readonly act_by: Minute?,
}
  claim @forecast.outlooks.size == neighbor_count
  claim (@standing is :within | :could_save) == keeps_limits(@forecast, all_machines)
  // The harm: the officer is never left without advice while a silent site is projected to do.
  claim (@standing == :beyond_help) == not keeps_limits(@forecast, no_machines)
  claim (@act_by is not none) == (@standing == :over)
  claim if @act_by is not none { @choices.size > 0 }

// The choices have the screens where the orders put them, where they stand, or as they've been
// proposed: `proposed` is for the whole-day choices, and `timed_layout` for the timed one.
pub fn review(day: Day, orders: Orders, proposed: [Layout], timed_layout: Layout) -> Review {
  spec layouts = [orders.layout, day.layout] + proposed
  spec timed_plan = timed_choice(day, [orders.layout, day.layout, timed_layout])
  claim result.forecast == forecast_for(day, orders)
  claim result.is_within == keeps_limits(result.forecast, all_machines)
  claim result.loss == loss_of(day, orders)
  claim result.minute == day.minute and result.act_by == deadline.act_by(day, orders)

  claim every choice in result.choices {
    choice == (if choice.is_timed { timed_plan } else { choice_with(day, choice.orders.layout) })
      and keeps_limits(forecast_for(day, choice.orders), all_machines)
      and (choice.loss < result.loss or not result.is_within)
  }

  claim is_cheapest_first(result.choices)
  claim every layout in layouts {
    if choice_with(day, layout) is some(other)
        and (other.loss < result.loss or not result.is_within) {
      result.choices.size > 0 and result.choices[0].loss <= other.loss
    }
  }

  // The timed plan is listed exactly when it beats all the others, and then it comes first.
  claim every i in 1..result.choices.size { not result.choices[i].is_timed }
  claim if timed_plan is some(plan) {
    (result.choices.first() == plan)
      == ((plan.loss < result.loss or not result.is_within) and every layout in layouts {
        if choice_with(day, layout) is some(other) { plan.loss < other.loss }
      })
  }

  claim result.no_margin
    == if result.standing == :over {
      without_margin(day, choices(day, layouts)[0].orders.layout, result.choices[0].loss)
    } else {
      none
    }

  // The harm: doing without the margin never means going over a limit.
  claim if result.no_margin is some(choice) {
    keeps_limits(forecast_for(day, choice.orders), all_machines)
  }

  claim (result.standing is :within | :could_save) == result.is_within
  claim (result.standing == :could_save)
    == (result.is_within
      and result.choices.size > 0
      and result.loss - result.choices[0].loss >= 300)

  // The harm: the officer is never told that their plan is over without being shown a way out.
  claim if result.standing == :over { result.choices.size > 0 }
  claim if result.standing == :beyond_help { result.choices.is_empty() }

  forecast = forecast_for(day, orders)
  (is_within, loss) = (forecast.is_within(), loss_of(day, orders))
  whole_days = choices(day, [orders.layout, day.layout] + proposed)

  // While the officer's own plan keeps the limits, only a cheaper one is worth offering.
  offered = with_timed(whole_days, timed_choice(day, [orders.layout, day.layout, timed_layout]))
    .filter(choice => not is_within or choice.loss < loss)
  prove every choice in offered { keeps_limits(forecast, no_machines) } by {
    silence_would_do(choice.forecast, all_machines, forecast)
  }

  prove if is_within { keeps_limits(forecast, no_machines) } by {
    if is_within { silence_would_do(forecast, all_machines, forecast) }
  }

  Review {
    minute: day.minute,
    forecast,
    is_within,
    loss,
    choices: offered,
    no_margin: if is_within or whole_days.is_empty() {
      none
    } else {
      without_margin(day, whole_days[0].orders.layout, offered[0].loss)
    },
    standing: standing(is_within, loss, offered),
    act_by: deadline.act_by(day, orders),
  }
}

fn with_timed(whole_days: [Choice], found: Choice?) -> List<Choice> {
  if found is some(choice) and whole_days.all(other => choice.loss < other.loss) {
    [choice] + whole_days
  } else {
    whole_days
  }
}

// A silent site is the quietest, and it's as quiet wherever the screens stand.
proof fn silence_would_do(known: Forecast, running: MachineSet, other: Forecast) {
  require keeps_limits(known, running)
  require known.outlooks.size == other.outlooks.size
  require every i, it in known.outlooks {
    (it.limit, it.used, it.street)
      == (other.outlooks[i].limit, other.outlooks[i].used, other.outlooks[i].street)
  }

  claim keeps_limits(other, no_machines)
}
