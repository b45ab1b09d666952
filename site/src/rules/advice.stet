// The choices that the console recommends, and how the officer's own plan compares with them.
import ./day { Day, Orders, move_cost }
import ./forecast { forecast_for }
import ./plan { Forecast, keeps_limits, production_lost }
import ./screens { Layout }

// Orders that can be recommended. `loss` is the production that they'd lose from now on.
pub type Choice {
  pub readonly orders: Orders,
  pub readonly forecast: Forecast,
  pub readonly loss: Int,
}
  claim keeps_limits(@forecast, @orders.running)

// What these orders lose if they stand until the period ends, with the screens that they move.
pub fn loss_of(day: Day, orders: Orders, forecast: Forecast) -> Int {
  claim result
    == production_lost(forecast, orders.running) + day.moves_to(orders.layout) * move_cost

  forecast.loss(orders.running) + day.moves_to(orders.layout) * move_cost
}

// The best that can be done with the screens in this layout.
pub fn choice_with(day: Day, layout: Layout) -> Choice? {
  claim (result is none) == (forecast_for(day, layout).recommended_set() is none)
  claim if result is some(choice) {
    choice.orders.layout == layout
      and choice.forecast == forecast_for(day, layout)
      and choice.forecast.recommended_set() == choice.orders.running
      and choice.loss == loss_of(day, choice.orders, choice.forecast)
  }

  forecast = forecast_for(day, layout)
  orders = Orders { running: try forecast.recommended_set(), layout }
  Choice { orders, forecast, loss: loss_of(day, orders, forecast) }
}

// The choices, with the cheapest first. `layouts` should begin with the present one and go on to
// those that move more screens. Each is offered only if it's cheaper than all before it.
pub fn choices(day: Day, layouts: [Layout]) -> List<Choice> {
  claim every choice in result {
    keeps_limits(forecast_for(day, choice.orders.layout), choice.orders.running)
  }

  claim every i in 1..result.size { result[i - 1].loss < result[i].loss }
  claim every layout in layouts {
    if choice_with(day, layout) is some(other) { result.size > 0 and result[0].loss <= other.loss }
  }

  var found = List<Choice>()
  for layout in layouts {
    choice = choice_with(day, layout) else continue
    if found.is_empty() or choice.loss < found[0].loss { found.insert(0, choice) }
  }

  found
}

// A saving of less than this many dollars isn't worth interrupting the officer for.
const worthwhile_saving = 300

pub type Standing = within | could_save | over | beyond_help

pub fn standing(is_within: Bool, loss: Int, offered: [Choice]) -> Standing {
  // The harm: a plan that breaks a limit is never called compliant.
  claim (result is :within | :could_save) == is_within
  claim (result == :beyond_help) == (not is_within and offered.is_empty())

  // The figure is written out, so that a change to the constant can't change the rule unnoticed.
  claim (result == :could_save)
    == (is_within and offered.size > 0 and loss - offered[0].loss >= 300)

  if offered.is_empty() {
    return if is_within { :within } else { :beyond_help }
  }

  if not is_within { return :over }
  if loss - offered[0].loss >= worthwhile_saving { :could_save } else { :within }
}
