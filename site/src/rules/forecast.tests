import ../reference { untouched_day }
import ./clock { at }
import ./day { first_orders }
import ./machines { all_machines }
import ./screens { Screen, first_layout }

test "a midday forecast is a little above how the day turns out" {
  seed = each(1..=4)
  forecast = forecast_for(untouched_day(at(13), seed: seed), first_layout)
  for i, ledger in untouched_day(period, seed: seed).ledgers {
    caution =
      sound.level(F64(forecast.outlooks[i].projected(all_machines))) - sound.level(F64(ledger.used))
    expect 0.0 < caution < 0.8
  }
}

test "at the period's end, the projection is just what was used" {
  day = untouched_day(period)
  forecast = forecast_for(day, first_layout)
  expect forecast.outlooks.map(it => it.projected(all_machines)) == day.ledgers.map(it => it.used)
  expect forecast.production.sum() == 0
}

test "the production that's left follows the timetable" {
  // At 16:30, Breaker 2 has an hour left, and Drill 3 and Truck 2 have half an hour.
  expect forecast_for(untouched_day(at(16, minutes: 30)), first_layout).production
    == [810, 420, 450, 720, 540, 120, 270, 60]
}

test "a screen lowers the forecast for the neighbor behind it, and no other" {
  day = untouched_day(at(16))
  var layout = first_layout
  layout[1] = Screen { x: 133, y: 57, turn: 90 }
  (before, after) = (forecast_for(day, first_layout).outlooks, forecast_for(day, layout).outlooks)
  (school, drill) = (Int(Neighbor.school), Int(Machine.drill_1))
  expect after[school].machines[drill] * 7 < before[school].machines[drill]
  expect after[Int(Neighbor.alder)] == before[Int(Neighbor.alder)]
}

test "the allowance runs out at the first minute that's projected to pass it" {
  day = untouched_day(at(10))
  forecast = forecast_for(day, first_layout)
  expect not forecast.is_within(all_machines)
  for neighbor in Neighbor.all {
    outlook = forecast.outlooks[Int(neighbor)]
    expect used_by(day, first_orders, neighbor, day.minute) == outlook.used
    expect used_by(day, first_orders, neighbor, period) == outlook.projected(all_machines)
    var first: Minute? = none
    for later in reverse day.minute..=period {
      if used_by(day, first_orders, neighbor, later) > outlook.allowance() { first = later }
    }

    expect runs_out_at(day, first_orders, neighbor) == first
  }
}
