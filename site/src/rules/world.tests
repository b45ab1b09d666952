import ../rule_helpers { set_of }
import ./clock { period }
import ./machines { all_machines, no_machines }

test "only a machine that's due and isn't paused makes noise" {
  seen = World(1).observe(at(8, minutes: 20), set_of([:breaker_1, :breaker_2, :truck_1]), [])
  expect Machine.all.filter(machine => seen.duties[Int(machine)] > 0.0) == [:breaker_1, :truck_1]
}

test "pausing one machine changes nothing about the others" {
  all = World(1).observe(200, all_machines, [])
  fewer = World(1).observe(200, all_machines.toggled(:breaker_1), [])
  expect fewer.duties[1..] == all.duties[1..]
}

test "the meters hear traffic on a silent site, and each day has its gaps" {
  world = World(each(1..=3))
  var gaps = 0
  for minute in 0..period {
    for reading in world.observe(minute, no_machines, []).readings {
      match reading {
        :heard(energy) => expect 45.0 < sound.level(F64(energy)) < 88.0
        :unknown => gaps += 1
      }
    }
  }

  expect 45 <= gaps < 90
}

test "each day has one worn breaker or drill, and three meter failures" (seed: Int) {
  world = World(seed)
  worn = Machine.all.filter(it => (world.true_power(it) - it.kind.rated).abs() > 1.5)
  expect worn.size == 1 and worn[0].kind != :truck
  expect world.true_power(worn[0]) >= worn[0].kind.rated + 3.0

  var lengths = List<Int>()
  for neighbor in Neighbor.all {
    for minute in 0..period {
      if not world.is_out(neighbor, minute) { continue }
      if not world.is_out(neighbor, minute - 1) { lengths.push(0) }
      lengths[lengths.size - 1] += 1
    }
  }

  expect lengths.size == 3 and lengths.all(minutes => 15 <= minutes < 30)
}

test "the worn machine and the meter that fails change from day to day" {
  worlds = List.filled_by(40, day => World(day + 1))
  for machine in Machine.all[..6] {
    expect worlds.any(world => world.true_power(machine) >= machine.kind.rated + 3.0)
  }

  expect Neighbor.all.all(
    neighbor => worlds.any(world => world.is_out(neighbor, at(11, minutes: 30)))
  )
}
