// What orders cost in lost production.
import ./clock { Minute, period }
import ./day { Day, Orders, earnings_missed, move_cost }
import ./machines { Machine }
import ./pauses { Pauses, is_paused }
import ./schedule { idle_earnings, is_due, pause_cost }

// A saving of less than this many dollars isn't worth a stop, or doing without the margin.
pub const worthwhile_saving = 300

// What these orders lose if they stand until the period ends, with the screens that they move.
pub fn loss_of(day: Day, orders: Orders) -> Int {
  // It's what the day would be charged, a minute at a time.
  claim result
    == range_list(day.minute, period).sum(minute => earnings_missed(orders.pauses, minute))
      + 120 * day.moves_to(orders.layout)

  proof costs_add_up(orders.pauses, day.minute)
  Machine.all.sum(it => pause_cost(it, day.minute, orders.pause_of(it)))
    + day.moves_to(orders.layout) * move_cost
}

// Adding up a machine at a time gives the same as a minute at a time.
proof fn costs_add_up(booked: Pauses, now: Minute) {
  claim Machine.all.sum(m => idle_earnings(m, now, booked[Int(m)]))
    == range_list(now, period).sum(minute => earnings_missed(booked, minute))

  sum_by_rows_or_columns(
    Machine.all,
    range_list(now, period),
    (m, minute) => if is_due(m, minute) and is_paused(booked[Int(m)], minute) {
      m.earnings
    } else {
      0
    },
    m => idle_earnings(m, now, booked[Int(m)]),
    minute => earnings_missed(booked, minute),
  )
}
