import ../reference { projected_level }
import ../rule_helpers { Seed, any_orders, offered_now, only, set_of, untouched_day }
import ./clock { at }
import ./day { first_orders }
import ./ground { Neighbor }
import ./machines { Machine, PerMachine }
import ./placing
import ./screens { first_layout }
import ./timed_search
import ./whole_day_advice { whole_day }

fn review_of(day: Day, orders: Orders, needed: MachineSet = no_machines) -> Review {
  proposed = placing.proposals(day, orders.layout, needed: needed)
  found = timed_search.search(day, proposed, needed: sparable(day, proposed, needed))
  review(day, orders, needed, proposed, found?.layout else day.layout)
}

fn standing_of(day: Day, orders: Orders) -> Standing { review_of(day, orders).standing }

test "a plan is over, or wasteful, or as good as the advice" {
  day = untouched_day(at(9, minutes: 30))
  expect standing_of(day, first_orders) == :over
  expect standing_of(day, only(no_machines)) == :could_save
  expect standing_of(day, offered_now(day, first_layout)[0].orders) == :could_save
  expect standing_of(day, review_of(day, first_orders).choices[0].orders) == :within
}

test "a saving is worth stopping for from $300" {
  offered = offered_now(untouched_day(at(9, minutes: 30)), first_layout)
  expect standing(true, offered[0].loss + 299, offered) == :within
  expect standing(true, offered[0].loss + 300, offered) == :could_save
}

test "nothing is offered once even a silent site is projected over" {
  day = untouched_day(at(17))
  expect offered_now(day, first_layout).is_empty()
  expect standing_of(day, only(no_machines)) == :beyond_help
}

test "a choice that's left to stand loses just what it said, and keeps every limit" {
  var day = untouched_day(at(11), seed: each(1..=3))
  choice = review_of(day, first_orders).choices[each(0, 1)]
  while not day.is_over() { day.advance(choice.orders) }
  expect day.lost() == choice.loss
  expect day.ledgers.all(ledger => ledger.used <= ledger.allowance())
}

test "an officer who takes the advice every half hour ends within every limit" {
  var day = untouched_day(at(9, minutes: 30), seed: each(1..=12)), orders = first_orders
  takes_timed = each(false, true)
  while not day.is_over() {
    if day.minute % 30 == 0 and standing_of(day, orders) != :within {
      offered = if takes_timed {
        review_of(day, orders).choices
      } else {
        offered_now(day, orders.layout)
      }

      orders = offered[0].orders
    }

    day.advance(orders)
  }

  expect day.ledgers.all(ledger => ledger.used <= ledger.allowance())
  expect day.lost() < 4500
}

test "the choice with no margin is the cheapest that the slow sums allow, if that saves $300" {
  day = untouched_day(each(at(9, minutes: 30), at(13), at(13, minutes: 10)), seed: each(1..=8))
  found = review_of(day, first_orders)
  first = offered_now(day, first_layout)[0]
  var least = first.loss
  for bits in 0..256 {
    orders = whole_day(day, first.orders.layout, MachineSet { bits: u8(bits) })
    loss = loss_of(day, orders)
    if loss < least and Neighbor.all.all(it => projected_level(day, orders, it) <= it.limit) {
      least = loss
    }
  }

  saves_enough = found.choices.all(choice => choice.loss - least >= 300)
  expect found.no_margin?.loss == if saves_enough { some(least) } else { none }
}

fn paused_by(choice: Choice) -> List<Machine> {
  Machine.all.filter(it => choice.orders.pause_of(it) is not none)
}

test "a mark gives way only to a plan that's over, and only as far as it has to" {
  day = untouched_day(at(9, minutes: 30))
  needed = set_of([:breaker_1, :breaker_2, :breaker_3, :truck_2])
  found = review_of(day, first_orders, needed: needed)
  expect found.standing == :over and found.act_by == at(13, minutes: 51)
  expect found.choices.size > 0
  for choice in found.choices {
    expect paused_by(choice).filter(it => needed.has(it)) == [:breaker_3]
  }

  // There are cheaper plans than a silent site, but none that spares the marks.
  silent = review_of(day, only(no_machines), needed: needed)
  expect silent.standing == :within and silent.choices.is_empty()
}

type Workday = Int where 90 <= it <= 600

test "whatever is marked, the officer's own figures stand, and a plan that's over has a way out" (
  seed: Seed,
  now: Workday,
  needed: MachineSet,
  times: PerMachine<(Minute, Minute)?>,
  places: [(u8, u8, u8); 3],
) {
  set_time_limit(120s)
  (day, orders) = (untouched_day(now, seed: seed), any_orders(times, places))
  (plain, marked) = (review_of(day, orders), review_of(day, orders, needed: needed))
  expect (marked.forecast, marked.loss, marked.act_by) == (plain.forecast, plain.loss, plain.act_by)
  expect (marked.standing == :over) == (plain.standing == :over)
  if marked.standing == :over { expect marked.choices.size > 0 }

  fits = placing.proposals(day, orders.layout, needed: needed).any(layout => {
    Neighbor.all.all(it => projected_level(day, whole_day(day, layout, needed), it) <= it.limit)
  })

  for choice in marked.choices + [marked.no_margin].filter_map(it => it) {
    expect Neighbor.all.all(it => projected_level(day, choice.orders, it) <= it.limit)
    if fits or marked.is_within { expect not paused_by(choice).any(it => needed.has(it)) }
  }
}
