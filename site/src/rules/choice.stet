// A plan that the console can recommend. None can be made that breaks a limit.
import ./day { Day, Orders }
import ./forecast { forecast_for }
import ./machines { all_machines }
import ./plan { Forecast, keeps_limits }
import ./pricing { loss_of }

// Orders that can be recommended, and their forecast. `loss` is the production that they'd lose
// from now on.
pub type Choice {
  pub readonly orders: Orders,
  pub readonly forecast: Forecast,
  pub readonly loss: Int,
  pub readonly is_timed: Bool = false,
}
  claim keeps_limits(@forecast, all_machines)

pub fn Choice.new(day: Day, orders: Orders, is_timed: Bool = false) -> Choice {
  proved require keeps_limits(forecast_for(day, orders), all_machines)
  claim result.orders == orders and result.is_timed == is_timed
  claim result.forecast == forecast_for(day, orders) and result.loss == loss_of(day, orders)

  Choice { orders, forecast: forecast_for(day, orders), loss: loss_of(day, orders), is_timed }
}

pub spec fn is_cheapest_first(listed: [Choice]) -> Bool {
  every later in 0..listed.size {
    every earlier in 0..later { listed[earlier].loss < listed[later].loss }
  }
}
