// How long a plan that's over can be left to stand.
import ./clock { Minute, period }
import ./day { Day, Orders }
import ./forecast { arriving, forecast_for, sources_left }
import ./ground { Neighbor }
import ./machines { Machine, PerMachine, no_machines }
import ./plan { Forecast, keeps_limits, sum_over, total_with }
import ./screens { Layout, walls_of }

// What each machine will still have to add to a neighbor's energy, at a later minute.
fn left_at(day: Day, layout: Layout, neighbor: Int, later: Minute) -> PerMachine<Size> {
  claim result
    == arriving(sources_left(day.estimate, later), Neighbor.all[neighbor], walls_of(layout))
  claim if later == period {
    every energy in result { energy == 0 }
  }

  arriving(sources_left(day.estimate, later), Neighbor.all[neighbor], walls_of(layout))
}

// Every limit is projected to be kept if the orders stand until `pause`, and then nothing runs.
pub spec fn can_wait_until(day: Day, orders: Orders, pause: Minute) -> Bool {
  every i, outlook in forecast_for(day, orders.layout).outlooks {
    left = left_at(day, orders.layout, i, pause)
    spared = Machine.all.sum(m => if orders.running.has(m) { left[Int(m)] } else { 0 })
    total_with(outlook, orders.running) - spared <= outlook.limit * period
  }
}

// The latest minute at which pausing everything would keep every limit. There's none if the orders
// keep the limits as they are, or if pausing now wouldn't.
pub fn act_by(day: Day, orders: Orders) -> Minute? {
  spec ahead = forecast_for(day, orders.layout)
  claim (result is none)
    == (keeps_limits(ahead, orders.running) or not keeps_limits(ahead, no_machines))
  claim if result is some(last) {
    day.minute <= last < period
      and can_wait_until(day, orders, last)
      and not can_wait_until(day, orders, last + 1)
  }

  forecast = forecast_for(day, orders.layout)
  if is_in_time(day, orders, forecast, period) or not forecast.is_within(no_machines) {
    return none
  }

  // Pausing now leaves a silent site.
  prove every i, outlook in forecast.outlooks {
    left_at(day, orders.layout, i, day.minute) == outlook.machines
  }

  prove can_wait_until(day, orders, day.minute)

  var in_time = day.minute, missed: Minute = period
  while missed - in_time > 1 {
    invariant can_wait_until(day, orders, in_time) and not can_wait_until(day, orders, missed)

    middle = (in_time + missed) / 2
    if is_in_time(day, orders, forecast, middle) { in_time = middle } else { missed = middle }
  }

  in_time
}

fn is_in_time(day: Day, orders: Orders, forecast: Forecast, pause: Minute) -> Bool {
  proved require forecast == forecast_for(day, orders.layout)
  claim result == can_wait_until(day, orders, pause)
  claim if pause == period { result == keeps_limits(forecast, orders.running) }

  for i, outlook in forecast.outlooks {
    spared = sum_over(orders.running, left_at(day, orders.layout, i, pause))
    if outlook.projected(orders.running) - spared > outlook.allowance() { return false }
  }

  true
}
