import ./clock { period }

test "a breaker works at its spot, and is silent while it crawls to the next" {
  expect is_due(:breaker_1, at(11, minutes: 29)) and not is_due(:breaker_1, at(11, minutes: 30))
  expect place(:breaker_1, at(11, minutes: 29)) == point(70, 38)
  expect place(:breaker_1, at(11, minutes: 35)) == point(97, 41)
  expect is_due(:breaker_1, at(11, minutes: 40))
  expect place(:breaker_1, at(11, minutes: 40)) == point(124, 44)
}

test "a machine waits at its first spot, and stays at its last" {
  expect place(:breaker_2, 0) == point(52, 62) and not is_due(:breaker_2, 0)
  expect place(:breaker_2, period) == point(110, 78)
}

test "the trucks are on opposite sides of the haul road" {
  expect place(:truck_1, 0) == point(113, 58)
  expect (place(:truck_2, 0) - point(63, 58)).length() < 0.001
}

test "the visits that are left match a walk through every minute" {
  machine = Machine.all[each(0..8)]
  now = each(0, 1, 125, 210, 215, 530, 599, 600)
  (from, until) = each((0, 1), (100, 130), (205, 215), (210, 220), (125, 599), (0, 600))
  pause = each(none, some(Pause { from, until }))
  var expected = List<Visit>()
  for minute in now..period {
    if not is_due(machine, minute) or (pause is not none and from <= minute < until) { continue }
    here = place(machine, minute)
    match expected.find_where(visit => visit.place == here) {
      some(index) => expected[index].minutes += 1
      none => expected.push(Visit { place: here, minutes: 1 })
    }
  }

  // A pause can part a place's minutes in two.
  visits = visits_left(machine, now, pause)
  if pause is none { expect visits == expected }
  for (place, minutes) in expected.map(it => (it.place, it.minutes)) {
    expect visits.filter(it => it.place == place).sum(it => it.minutes) == minutes
  }

  expect visits.sum(it => it.minutes) == expected.sum(it => it.minutes)
  expect minutes_left(machine, now, pause: pause) == expected.sum(visit => visit.minutes)
}
