// A plan that the console can recommend. None can be made that breaks a limit.
import ./day { Day, Orders }
import ./forecast { forecast_for }
import ./machines { all_machines }
import ./plan { Forecast, keeps_limits }
import ./pricing { loss_of }

// A `no_margin` choice is the whole-day one that gives up the margin to save money. It's listed
// apart, and the other two kinds are the ordinary choices.
pub type ChoiceKind = whole_day | timed | no_margin

// Orders that can be recommended, and their forecast. `loss` is the production that they'd lose
// from now on.
pub type Choice {
  pub readonly orders: Orders,
  pub readonly forecast: Forecast,
  pub readonly loss: Int,
  pub readonly kind: ChoiceKind,
}
  claim keeps_limits(@forecast, all_machines)

pub fn Choice.new(day: Day, orders: Orders, take forecast: Forecast, kind: ChoiceKind) -> Choice {
  proved require forecast == forecast_for(day, orders) and keeps_limits(forecast, all_machines)

  Choice { orders, forecast, loss: loss_of(day, orders), kind }
}

pub spec fn is_cheapest_first(listed: [Choice]) -> Bool {
  every later in 0..listed.size {
    every earlier in 0..later { listed[earlier].loss < listed[later].loss }
  }
}
