import ../reference { is_working }
import ../rule_helpers { only, set_of }
import ./clock { at }
import ./machines { all_machines, no_machines }
import ./screens { Screen }

fn work_until(edit day: Day, minute: Minute, orders: Orders) {
  while day.minute < minute { day.advance(orders) }
}

test "a pause loses production only while the machine was due to work" {
  var day = Day(1)

  // Breaker 2 is due from 08:30, and earns $7 a minute.
  work_until(edit day, at(9), only(all_machines.toggled(:breaker_2)))
  expect day.lost() == 210
}

test "a machine is silent and earns nothing from a pause's first minute until its last" {
  // Breaker 1 earns $9 a minute, and isn't due from 11:30 to 11:40.
  orders = first_orders.with_pause(:breaker_1, Pause { from: at(11), until: at(12) })
  var day = Day(1)
  work_until(edit day, period, orders)
  expect day.lost() == 450
  for minute, entry in day.ledger(:mill).entries {
    if entry.reading == :unknown { continue }
    expect (entry.blame[0] > 0) == is_working(orders, :breaker_1, minute)
  }
}

test "each screen that's moved is paid for once" {
  var day = Day(1), orders = first_orders
  orders.layout[0].turn = 15
  orders.layout[2] = Screen { x: 90, y: 40, turn: 0 }
  expect day.moves_to(orders.layout) == 2 and day.lost() == 0
  work_until(edit day, 5, orders)
  expect day.moves_to(orders.layout) == 0 and day.lost() == 240
}

test "with every machine paused, the street gets all the blame" {
  var day = Day(1)
  work_until(edit day, 30, only(no_machines))
  for ledger in day.ledgers { expect ledger.shares().street == ledger.used }
}

// Every 25 minutes another machine is paused, and a screen moves.
fn restless_orders(minute: Minute) -> Orders {
  var orders = first_orders.pressed(Machine.all[minute / 25 % 8], minute)
  orders.layout[0].x += minute / 25
  orders
}

test "whole days are charged as a plain replay of their meters says, gaps included" {
  var day = Day(each(1..=4)), estimate = Estimate()
  var used = [0; neighbor_count], gaps_at_estimate = 0
  for minute in 0..period {
    orders = restless_orders(minute)
    walls = walls_of(orders.layout)
    seen = day.world.observe(minute, all_machines.toggled(Machine.all[minute / 25 % 8]), walls)
    day.advance(orders)
    estimate.age()
    for i, neighbor in Neighbor.all {
      mix = estimate.expected(neighbor, minute, seen.duties, walls)
      match seen.readings[i] {
        :heard(energy) => {
          estimate.learn(neighbor, mix, energy)
          used[i] += energy
        }
        :unknown => {
          least = max(neighbor.limit_energy(), used[i].ceil_div(minute))
          used[i] += max(least, mix.total())
          if mix.total() > least { gaps_at_estimate += 1 }
        }
      }

      entry = day.ledgers[i].entries[minute]
      expect entry.reading == seen.readings[i] and day.ledgers[i].used == used[i]

      // A siren isn't the machines' fault, so their blame stops at a quarter above the estimate.
      expect entry.blame.sum() <= mix.machines.sum() * 5 / 4 + 1
      expect Machine.all.all(it => seen.duties[Int(it)] > 0.0 or entry.blame[Int(it)] == 0)
    }
  }

  expect day.estimate == estimate and gaps_at_estimate > 0
}

test "nothing happens after the period's end" {
  var day = Day(1)
  work_until(edit day, period, first_orders)
  before = copy day
  day.advance(only(set_of([:truck_1])))
  expect day == before
}

test "each machine's share is within a few points of what it really caused" {
  var day = Day(each(1..=3))
  work_until(edit day, period, first_orders)
  for neighbor in Neighbor.all {
    ledger = day.ledger(neighbor)
    shares = ledger.shares()
    for machine in Machine.all {
      var caused = 0.0
      for minute, entry in ledger.entries {
        if entry.reading == :unknown { continue }
        duty = day.world.observe(minute, all_machines, []).duties[Int(machine)]
        reach =
          screens.reach(schedule.place(machine, minute), neighbor.meter, walls_of(first_layout))
        caused += F64(10).pow(day.world.true_power(machine) / 10.0) * duty * reach
      }

      expect (F64(shares.of(machine)) - caused).abs() < 0.03 * F64(ledger.used)
    }
  }
}
