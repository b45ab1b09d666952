import ../reference { is_working, running_totals }
import ../rule_helpers { Seed, any_orders, untouched_day }
import ./clock { at }
import ./day { first_orders }
import ./screens { Screen, first_layout }

test "a midday forecast is a little above how the day turns out" {
  seed = each(1..=4)
  forecast = forecast_for(untouched_day(at(13), seed: seed), first_orders)
  for i, ledger in untouched_day(period, seed: seed).ledgers {
    caution = sound.level(F64(forecast.outlooks[i].projected())) - sound.level(F64(ledger.used))
    expect 0.0 < caution < 0.8
  }
}

test "at the period's end, the projection is just what was used" {
  day = untouched_day(period)
  forecast = forecast_for(day, first_orders)
  expect forecast.outlooks.map(it => it.projected()) == day.ledgers.map(it => it.used)
  expect forecast.production.sum() == 0
}

test "the production that's left follows the timetable" {
  // At 16:30, Breaker 2 has an hour left, and Drill 3 and Truck 2 have half an hour.
  expect forecast_for(untouched_day(at(16, minutes: 30)), first_orders).production
    == [810, 420, 450, 720, 540, 120, 270, 60]
}

test "a screen lowers the forecast for the neighbor behind it, and no other" {
  day = untouched_day(at(16))
  var layout = first_layout
  layout[1] = Screen { x: 133, y: 57, turn: 90 }
  (before, after) =
    (forecast_for(day, first_orders).outlooks, unpaused_forecast(day, layout).outlooks)
  (school, drill) = (Int(Neighbor.school), Int(Machine.drill_1))
  expect after[school].machines[drill] * 7 < before[school].machines[drill]
  expect after[Int(Neighbor.alder)] == before[Int(Neighbor.alder)]
}

test "the allowance runs out at the first minute that's projected to pass it" {
  day = untouched_day(at(10))
  forecast = forecast_for(day, first_orders)
  expect not forecast.is_within()
  for neighbor in Neighbor.all {
    outlook = forecast.outlooks[Int(neighbor)]
    expect used_by(day, first_orders, neighbor, day.minute) == outlook.used
    expect used_by(day, first_orders, neighbor, period) == outlook.projected()
    var first: Minute? = none
    for later in reverse day.minute..=period {
      if used_by(day, first_orders, neighbor, later) > outlook.allowance() { first = later }
    }

    expect runs_out_at(day, first_orders, neighbor) == first
  }
}

test "any orders, at any time, are forecast as a walk through every minute says" (
  seed: Seed,
  now: Minute,
  times: PerMachine<(Minute, Minute)?>,
  places: [(u8, u8, u8); 3],
) {
  set_time_limit(120s)
  day = untouched_day(now, seed: seed)
  orders = any_orders(times, places)
  forecast = forecast_for(day, orders)
  for i, neighbor in Neighbor.all {
    (outlook, totals) = (forecast.outlooks[i], running_totals(day, orders, neighbor))

    // Each of nine sources is rounded up to a whole unit, in an allowance of billions.
    expect F64(outlook.projected()).is_near(totals[period], 10.0)
    halfway = (now + period) / 2
    expect F64(used_by(day, orders, neighbor, halfway)).is_near(totals[halfway], 10.0)
    runs_out = runs_out_at(day, orders, neighbor)
    expect (runs_out is none) == outlook.is_within()
    expect runs_out == totals
      .find_where(total => total > F64(outlook.allowance()))
      .map(minute => max(minute, now))
  }

  for i, machine in Machine.all {
    var earnings = 0
    for minute in now..period {
      if is_working(orders, machine, minute) { earnings += machine.earnings }
    }

    expect forecast.production[i] == earnings
  }
}
