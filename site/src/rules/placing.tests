import ../rule_helpers { set_of, untouched_day }
import ./clock { at }
import ./screens { first_layout }

test "each proposal moves one more screen, and none is in anything's way" {
  day = untouched_day(each(0, 200, 400))
  layouts = proposals(day, first_layout)
  expect layouts.map(layout => day.moves_to(layout)) == [0, 1, 2, 3]
  last = layouts[3]
  expect not last.any(screen => is_in_the_way(screen, work_spots(day.minute)))
  expect not [(0, 1), (0, 2), (1, 2)].any(((a, b)) => are_touching(last[a], last[b]))
}

test "the screens make room for needed machines, even if no one screen can" {
  day = untouched_day(at(9, minutes: 30))
  needed = set_of([:breaker_1, :breaker_3, :drill_3])
  layouts = proposals(day, first_layout, needed: needed)
  expect layouts.map(it => choice_with(day, it, needed: needed) is not none)
    == [false, false, true, true]
}

test "the screens go where the needed machines leave the margin, though it's cheaper without" {
  day = untouched_day(at(15, minutes: 10))
  needed = set_of([:drill_2])
  found = whole_day_choices(day, proposals(day, first_layout, needed: needed), needed: needed)
  expect found[0].forecast.has_margin()
}

expect is_in_the_way(Screen { x: 88, y: 48, turn: 90 }, [])
expect is_in_the_way(Screen { x: 50, y: 30, turn: 0 }, [point(55, 31)])
expect not is_in_the_way(Screen { x: 50, y: 30, turn: 0 }, [point(55, 35)])
expect are_touching(Screen { x: 50, y: 40, turn: 0 }, Screen { x: 55, y: 44, turn: 90 })
