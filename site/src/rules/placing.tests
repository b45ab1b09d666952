import ../reference { untouched_day }
import ./screens { first_layout }

test "each proposal moves one more screen, and none is in anything's way" {
  day = untouched_day(each(0, 200, 400))
  layouts = proposals(day, first_layout)
  expect layouts.map(layout => day.moves_to(layout)) == [0, 1, 2, 3]
  last = layouts[3]
  expect not last.any(screen => is_in_the_way(screen, work_spots(day.minute)))
  expect not [(0, 1), (0, 2), (1, 2)].any(((a, b)) => are_touching(last[a], last[b]))
}

expect is_in_the_way(Screen { x: 88, y: 48, turn: 90 }, [])
expect is_in_the_way(Screen { x: 50, y: 30, turn: 0 }, [point(55, 31)])
expect not is_in_the_way(Screen { x: 50, y: 30, turn: 0 }, [point(55, 35)])
expect are_touching(Screen { x: 50, y: 40, turn: 0 }, Screen { x: 55, y: 44, turn: 90 })
