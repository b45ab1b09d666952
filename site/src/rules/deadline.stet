// How long a plan that's over can be left to stand.
import ./clock { Minute, period }
import ./day { Day, Orders }
import ./forecast { arriving, forecast_for, sources_left }
import ./ground { Neighbor }
import ./machines { Machine, no_machines }
import ./plan { Forecast, keeps_limits, sum_over }
import ./screens { walls_of }

// Every limit is projected to be kept if the orders stand until `pause`, and then nothing runs.
// A machine adds what it has to come now, less what it will still have to come then.
pub spec fn can_wait_until(day: Day, orders: Orders, pause: Minute) -> Bool {
  every i, outlook in forecast_for(day, orders.layout).outlooks {
    spared = arriving(sources_left(day.estimate, pause), Neighbor.all[i], walls_of(orders.layout))
    added = Machine.all.sum(m => if orders.running.has(m) {
      outlook.machines[Int(m)] - spared[Int(m)]
    } else {
      0
    })

    outlook.used + outlook.street + added <= outlook.limit * period
  }
}

// The latest minute at which pausing everything would keep every limit. There's none if the orders
// keep the limits as they are, or if pausing now wouldn't.
pub fn act_by(day: Day, orders: Orders) -> Minute? {
  spec ahead = forecast_for(day, orders.layout)
  claim (result is none)
    == (keeps_limits(ahead, orders.running) or not keeps_limits(ahead, no_machines))
  claim if result is some(last) {
    day.minute <= last < period
      and can_wait_until(day, orders, last)
      and not can_wait_until(day, orders, last + 1)
  }

  forecast = forecast_for(day, orders.layout)
  if forecast.is_within(orders.running) or not forecast.is_within(no_machines) { return none }
  var in_time = day.minute, missed: Minute = period
  while missed - in_time > 1 {
    middle = (in_time + missed) / 2
    if is_in_time(day, orders, forecast, middle) { in_time = middle } else { missed = middle }
  }

  in_time
}

fn is_in_time(day: Day, orders: Orders, forecast: Forecast, pause: Minute) -> Bool {
  claim if forecast == forecast_for(day, orders.layout) {
    result == can_wait_until(day, orders, pause)
  }

  (sources, walls) = (sources_left(day.estimate, pause), walls_of(orders.layout))
  for i, outlook in forecast.outlooks {
    spared = sum_over(orders.running, arriving(sources, Neighbor.all[i], walls))
    if outlook.projected(orders.running) - spared > outlook.allowance() { return false }
  }

  true
}
