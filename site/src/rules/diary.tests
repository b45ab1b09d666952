import ./clock { period }
import ./ground { point }
import ./machines { MachineSet, per_machine }
import ./pauses { Pause }

test "a day with any number can be replayed" {
  day = Diary { day: each(0, -1, Int.min_value(), Int.max_value()) }.replay()
  expect day.ledgers.all(ledger => ledger.used > 0)
}

test "a saved day is dropped if it proposes a screen outside the fence" {
  saved = json.encode(
    each(
      Diary { proposed: [first_orders.layout] },
      Diary { timed_layout: first_orders.layout },
      Diary { shown: [first_orders] },
    )
  )
  expect json.try_decode<Diary>(saved) is not none
  expect json.try_decode<Diary>(saved.replace(`"x":70`, `"x":9000`)) is none
}

// Each step gives new orders, and then lets up to 7 minutes pass.
test "a day that's replayed is the day that was lived" (steps: [(MachineSet, u8, u8, u8); 4]) {
  var day = Diary {}.replay(), changes = List<Change>(), orders = first_orders
  for (running, start, place, wait) in steps {
    from = day.minute + start % 4
    pause = Pause { from, until: if start < 128 { from + 1 + start / 16 } else { period } }
    orders.pauses = per_machine(it => if running.has(it) { none } else { some(pause) })
    orders.layout[place % 3] = screen_at(point(F64(place), 50), F64(place))
    note(edit changes, day.minute, orders)
    for _ in 0..wait % 8 { day.advance(orders) }
  }

  saved = json.encode(Diary { minute: day.minute, changes })
  diary = json.decode<Diary>(saved)
  expect diary.replay() == day and orders_at(diary.changes, diary.minute) == orders
}
