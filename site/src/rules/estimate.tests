import ./clock { period }
import ./machines { all_machines }
import ./world { World }

// Breaker 1 alone is expected to give 75 dB, over a street of 55.
const lone_breaker = Mix {
  machines: [sound.energy_at(75.0), 0, 0, 0, 0, 0, 0, 0],
  street: sound.energy_at(55.0),
}

test "a loud reading raises the machine that was running, and no other" {
  var estimate = Estimate()
  estimate.learn(:alder, lone_breaker, sound.energy_at(78.0))
  expect estimate.power(:breaker_1).is_near(110.0, 0.2) and estimate.doubt(:breaker_1) < 0.6
  expect estimate.power(:breaker_2) == 107.0 and estimate.doubt(:breaker_2) == 2.5
}

test "a siren hardly moves a settled estimate, and is blamed on the street" {
  var estimate = Estimate()
  for _ in 0..5 { estimate.learn(:alder, lone_breaker, lone_breaker.total()) }
  siren = sound.energy_at(85.0)
  estimate.learn(:alder, lone_breaker, siren)
  expect estimate.power(:breaker_1).is_near(107.0, 0.01)
  expect explain(lone_breaker, siren).street > siren * 8 / 10
  expect explain(lone_breaker, lone_breaker.total()) == lone_breaker
}

test "after a day, each machine's hidden power is within the margin that's shown" {
  world = World(each(1..=6))
  var estimate = Estimate()
  for minute in 0..period {
    seen = world.observe(minute, all_machines, [])
    estimate.age()
    for neighbor in Neighbor.all {
      :heard(energy) = seen.readings[Int(neighbor)] else continue
      estimate.learn(neighbor, estimate.expected(neighbor, minute, seen.duties, []), energy)
    }
  }

  for machine in Machine.all {
    error = (estimate.power(machine) - world.true_power(machine)).abs()
    expect error <= 2.0 * estimate.doubt(machine)
    expect machine.kind == :truck or error < 0.5
  }
}

// An estimate that wasn't a number would be rounded to no energy, and so be forecast as quiet.
test "no readings, however wild, spoil the estimate" (readings: List<(Neighbor, Mix, Energy)>) {
  var estimate = Estimate()
  for (neighbor, expected, heard) in readings {
    estimate.age()
    estimate.learn(neighbor, expected, heard)
  }

  for machine in Machine.all {
    expect estimate.power(machine).is_finite() and estimate.doubt(machine) > 0.0
  }

  expect Neighbor.all.all(neighbor => estimate.street_offset(neighbor).is_finite())
}
