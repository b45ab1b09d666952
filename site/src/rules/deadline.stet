// How long a plan that's over can be left to stand.
import ./clock { Minute, period }
import ./day { Day, Orders }
import ./forecast { forecast_for, noise_left }
import ./ground { Neighbor }
import ./machines { all_machines, no_machines }
import ./plan { Forecast, keeps_limits, total_with }

// Every limit is projected to be kept if the orders stand until `pause`, and then nothing runs.
pub spec fn can_wait_until(day: Day, orders: Orders, pause: Minute) -> Bool {
  every i, outlook in forecast_for(day, orders).outlooks {
    avoided = noise_left(day, orders, Neighbor.all[i], pause).sum()
    total_with(outlook, all_machines) - avoided <= outlook.limit * period
  }
}

// The latest minute at which pausing everything would keep every limit. There's none if the orders
// keep the limits as they are, or if pausing now wouldn't.
pub fn act_by(day: Day, orders: Orders) -> Minute? {
  spec ahead = forecast_for(day, orders)
  claim (result is none)
    == (keeps_limits(ahead, all_machines) or not keeps_limits(ahead, no_machines))
  claim if result is some(last) {
    day.minute <= last < period
      and can_wait_until(day, orders, last)
      and not can_wait_until(day, orders, last + 1)
  }

  forecast = forecast_for(day, orders)
  if is_in_time(day, orders, forecast, period) or not forecast.is_within(running: no_machines) {
    return none
  }

  // Pausing now leaves a silent site.
  prove every i, outlook in forecast.outlooks {
    noise_left(day, orders, Neighbor.all[i], day.minute) == outlook.machines
  }

  prove every outlook in forecast.outlooks {
    total_with(outlook, all_machines) - outlook.machines.sum() == total_with(outlook, no_machines)
  }

  prove can_wait_until(day, orders, day.minute)

  var in_time = day.minute, missed: Minute = period
  while missed - in_time > 1 {
    invariant can_wait_until(day, orders, in_time) and not can_wait_until(day, orders, missed)

    middle = (in_time + missed) / 2
    if is_in_time(day, orders, forecast, middle) { in_time = middle } else { missed = middle }
  }

  in_time
}

fn is_in_time(day: Day, orders: Orders, forecast: Forecast, pause: Minute) -> Bool {
  proved require forecast == forecast_for(day, orders)
  claim result == can_wait_until(day, orders, pause)
  claim if pause == period { result == keeps_limits(forecast, all_machines) }

  for i, outlook in forecast.outlooks {
    avoided = noise_left(day, orders, Neighbor.all[i], pause).sum()
    if outlook.projected() - avoided > outlook.allowance() { return false }
  }

  true
}
