import ../reference { set_of }
import ./clock { period }
import ./machines { all_machines, no_machines }

test "only a machine that's due and isn't paused makes noise" {
  seen = World(1).observe(at(8, minutes: 20), set_of([:breaker_1, :breaker_2, :truck_1]), [])
  expect Machine.all.filter(machine => seen.duties[Int(machine)] > 0.0) == [:breaker_1, :truck_1]
}

test "pausing one machine changes nothing about the others" {
  all = World(1).observe(200, all_machines, [])
  fewer = World(1).observe(200, all_machines.toggled(:breaker_1), [])
  expect fewer.duties[1..] == all.duties[1..]
}

test "the meters hear traffic on a silent site, and each day has its gaps" {
  world = World(each(1..=3))
  var gaps = 0
  for minute in 0..period {
    for reading in world.observe(minute, no_machines, []).readings {
      match reading {
        :heard(energy) => expect 45.0 < sound.level(F64(energy)) < 88.0
        :unknown => gaps += 1
      }
    }
  }

  expect 45 <= gaps < 90
}
