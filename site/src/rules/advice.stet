// The choices that the console recommends, and how the officer's own plan compares with them.
import ./clock { Minute, period }
import ./day { Day, Orders, earnings_missed, move_cost }
import ./deadline
import ./forecast { forecast_for, silence_would_do, unpaused_forecast }
import ./ground { neighbor_count }
import ./machines { Machine, MachineSet, all_machines, no_machines }
import ./pauses { Pauses, is_paused, rest_of_day }
import ./plan { Forecast, keeps_limits, production_lost, total_with }
import ./schedule { idle_earnings, is_due, pause_cost }
import ./screens { Layout }
import ./timed_rule

// Orders that can be recommended, and their forecast. `loss` is the production that they'd lose
// from now on.
pub type Choice {
  pub readonly orders: Orders,
  pub readonly forecast: Forecast,
  pub readonly loss: Int,
  pub readonly is_timed: Bool = false,
}
  claim keeps_limits(@forecast, all_machines)

// What these orders lose if they stand until the period ends, with the screens that they move.
pub fn loss_of(day: Day, orders: Orders) -> Int {
  // It's what the day would be charged, a minute at a time.
  claim result
    == range_list(day.minute, period).sum(minute => earnings_missed(orders.pauses, minute))
      + 120 * day.moves_to(orders.layout)

  proof costs_add_up(orders.pauses, day.minute)
  Machine.all.sum(it => pause_cost(it, day.minute, orders.pause_of(it)))
    + day.moves_to(orders.layout) * move_cost
}

// The orders that keep just these machines at work for the rest of the day.
pub fn whole_day(day: Day, layout: Layout, running: MachineSet) -> Orders {
  Orders { pauses: pauses.all_but(running, day.minute), layout }
}

// The best that whole-day pauses can do with the screens in this layout, and none for the needed
// machines.
pub fn choice_with(
  day: Day,
  layout: Layout,
  needed: MachineSet = no_machines,
  wants_margin: Bool = true,
) -> Choice? {
  spec ahead = unpaused_forecast(day, layout)
  spec best = if wants_margin {
    ahead.recommended_set(needed: needed)
  } else {
    ahead.cheapest_set(needed)
  }

  claim (result is none) == (best is none)
  claim (result is none) == not keeps_limits(ahead, needed)
  claim if needed == no_machines { (result is none) == not silence_would_do(day) }
  claim if result is some(choice) {
    best is some(set)
      and silence_would_do(day)
      and choice.orders.spares(needed)
      and not choice.is_timed
      and choice.orders == whole_day(day, layout, set)
      and choice.forecast == forecast_for(day, choice.orders)
      and choice.loss == loss_of(day, choice.orders)
      and choice.loss == production_lost(ahead, set) + day.moves_to(layout) * move_cost
  }

  unpaused = unpaused_forecast(day, layout)
  running = try (if wants_margin {
    unpaused.recommended_set(needed: needed)
  } else {
    unpaused.cheapest_set(needed)
  })

  orders = whole_day(day, layout, running)
  forecast = forecast_for(day, orders)

  // Whole-day pauses are forecast and priced just as the set that they leave running is.
  prove every m: Machine {
    orders.pause_of(m) == if running.has(m) { none } else { rest_of_day(day.minute) }
  }

  prove every m: Machine {
    running.has(m) or schedule.work_left(m, day.minute, orders.pause_of(m)).is_empty()
  }

  prove every i, outlook in forecast.outlooks {
    every m: Machine {
      outlook.machines[Int(m)]
        == if running.has(m) { unpaused.outlooks[i].machines[Int(m)] } else { 0 }
    }
  }

  prove every i, outlook in forecast.outlooks {
    total_with(outlook, all_machines) == total_with(unpaused.outlooks[i], running)
  }

  prove every m: Machine {
    pause_cost(m, day.minute, orders.pause_of(m))
      == if running.has(m) { 0 } else { unpaused.production[Int(m)] }
  }

  prove keeps_limits(forecast, all_machines)
  prove keeps_limits(forecast, no_machines)
  prove Machine.all.sum(m => pause_cost(m, day.minute, orders.pause_of(m)))
    == production_lost(unpaused, running)
  loss = loss_of(day, orders)
  prove loss == production_lost(unpaused, running) + day.moves_to(layout) * move_cost
  prove orders.spares(needed)
  Choice { orders, forecast, loss }
}

// The best that has been found for pauses of any length, with the screens in one of these layouts,
// or among the plans that were `shown` before. Other marks send the search another way, so it may
// not find those again.
pub fn timed_choice(
  day: Day,
  layouts: [Layout],
  needed: MachineSet = no_machines,
  shown: [Orders] = [],
) -> Choice? {
  claim if result is some(choice) {
    choice.is_timed
      and choice.orders.spares(needed)
      and silence_would_do(day)
      and choice.forecast == forecast_for(day, choice.orders)
      and choice.loss == loss_of(day, choice.orders)
      and timed_rule.has_margin(day, choice.orders)
      and timed_rule.is_in_whole_slots(choice.orders, day.minute)
      and timed_rule.needs_every_pause(day, choice.orders)
  }

  claim every plan in shown {
    if plan.spares(needed) and timed_rule.is_timed_plan(day, plan) {
      result is some(choice) and choice.loss <= loss_of(day, plan)
    }
  }

  var best = timed_rule.orders_for(day, layouts, needed: needed)
  for i, plan in shown {
    invariant if best is some(it) { it.spares(needed) and timed_rule.is_timed_plan(day, it) }
    invariant every earlier in shown[..i] {
      if earlier.spares(needed) and timed_rule.is_timed_plan(day, earlier) {
        best is some(it) and loss_of(day, it) <= loss_of(day, earlier)
      }
    }

    if best is some(it) and loss_of(day, it) <= loss_of(day, plan) { continue }
    if plan.spares(needed) and timed_rule.can_offer(day, plan) { best = plan }
  }

  orders = try best
  Choice { orders, forecast: forecast_for(day, orders), loss: loss_of(day, orders), is_timed: true }
}

pub spec fn is_cheapest_first(listed: [Choice]) -> Bool {
  every later in 0..listed.size {
    every earlier in 0..later { listed[earlier].loss < listed[later].loss }
  }
}

// The whole-day choices, with the cheapest first. `layouts` should begin with the present one and
// go on to those that move more screens. Each is offered only if it's cheaper than all before it.
pub fn whole_day_choices(
  day: Day,
  layouts: [Layout],
  needed: MachineSet = no_machines,
) -> List<Choice> {
  claim every choice in result { keeps_limits(forecast_for(day, choice.orders), all_machines) }

  // Each is the best for one of these layouts, at its true price.
  claim every choice in result {
    layouts.has(choice.orders.layout)
      and choice_with(day, choice.orders.layout, needed: needed) == choice
  }

  claim result.is_empty()
    == every layout in layouts { not keeps_limits(unpaused_forecast(day, layout), needed) }
  claim result.is_empty() or silence_would_do(day)
  claim if needed == no_machines {
    result.is_empty() == (layouts.is_empty() or not silence_would_do(day))
  }

  claim is_cheapest_first(result)
  claim every layout in layouts {
    if choice_with(day, layout, needed: needed) is some(other) {
      result.size > 0 and result[0].loss <= other.loss
    }
  }

  var found = List<Choice>()
  for layout in layouts {
    choice = choice_with(day, layout, needed: needed) else continue
    if found.is_empty() or choice.loss < found[0].loss { found.insert(0, choice) }
  }

  found
}

spec fn can_spare(day: Day, layouts: [Layout], machines: MachineSet) -> Bool {
  any layout in layouts { keeps_limits(unpaused_forecast(day, layout), machines) }
}

// The needed machines that the advice can leave without a pause. That's all of them, unless none of
// these layouts has room for that.
pub fn sparable(day: Day, layouts: [Layout], needed: MachineSet) -> MachineSet {
  claim needed.has_all(result)
  claim if can_spare(day, layouts, needed) { result == needed }
  claim result == no_machines or can_spare(day, layouts, result)

  // The harm: no mark is set aside that could have been kept along with the rest.
  claim every machine: Machine {
    if needed.has(machine) and not result.has(machine) {
      not can_spare(day, layouts, result.toggled(machine))
    }
  }

  if needed == no_machines { return needed }
  plan.fitting(layouts.map(it => unpaused_forecast(day, it)), needed)
}

// A saving of less than this many dollars isn't worth a stop, or doing without the margin.
const worthwhile_saving = 300

// The cheapest set that keeps the limits with these screens, if it costs enough less than `least`.
pub fn without_margin(
  day: Day,
  layout: Layout,
  least: Int,
  needed: MachineSet = no_machines,
) -> Choice? {
  claim if result is some(choice) {
    choice.orders.layout == layout
      and choice.orders.spares(needed)
      and choice.forecast == forecast_for(day, choice.orders)
      and choice.loss == loss_of(day, choice.orders)
      and keeps_limits(choice.forecast, all_machines)
      and choice.loss <= least - 300
  }

  claim every running: MachineSet {
    ahead = unpaused_forecast(day, layout)
    loss = production_lost(ahead, running) + day.moves_to(layout) * move_cost
    if running.has_all(needed) and keeps_limits(ahead, running) and loss <= least - 300 {
      result is some(choice) and choice.loss <= loss
    }
  }

  choice = try choice_with(day, layout, needed: needed, wants_margin: false)
  if least - choice.loss < worthwhile_saving { none } else { choice }
}

pub type Standing = within | could_save | over | beyond_help

pub fn standing(is_within: Bool, loss: Int, offered: [Choice]) -> Standing {
  // The harm: a plan that breaks a limit is never called compliant.
  claim (result is :within | :could_save) == is_within
  claim (result == :beyond_help) == (not is_within and offered.is_empty())

  // The figure is written out, so that a change to the constant can't change the rule unnoticed.
  claim (result == :could_save)
    == (is_within and offered.size > 0 and loss - offered[0].loss >= 300)

  if offered.is_empty() {
    return if is_within { :within } else { :beyond_help }
  }

  if not is_within { return :over }
  if loss - offered[0].loss >= worthwhile_saving { :could_save } else { :within }
}

// All that the officer is told about their orders.
pub type Review {
  pub readonly minute: Minute,
  pub readonly forecast: Forecast,
  pub readonly is_within: Bool,
  pub readonly loss: Int,
  pub readonly choices: List<Choice>,
  // This is kept apart from the ordinary choices, since it has no say in the standing.
  pub readonly no_margin: Choice?,
  pub readonly standing: Standing,
  pub readonly act_by: Minute?,
}
  claim @forecast.outlooks.size == neighbor_count
  claim (@standing is :within | :could_save) == keeps_limits(@forecast, all_machines)
  // The harm: the officer is never left without advice while a silent site is projected to do.
  claim (@standing == :beyond_help) == not keeps_limits(@forecast, no_machines)
  claim (@act_by is not none) == (@standing == :over)
  claim if @act_by is not none { @choices.size > 0 }

// The choices have the screens where the orders put them, where they stand, or as they've been
// proposed: `proposed` is for the whole-day choices, and `timed_layout` for the timed one. That may
// also be one of the plans that were `shown` earlier in this minute.
pub fn review(
  day: Day,
  orders: Orders,
  needed: MachineSet,
  proposed: [Layout],
  timed_layout: Layout,
  shown: [Orders] = [],
) -> Review {
  spec layouts = [orders.layout, day.layout] + proposed
  spec spared = if keeps_limits(forecast_for(day, orders), all_machines) {
    needed
  } else {
    sparable(day, layouts, needed)
  }

  spec timed_plan =
    timed_choice(day, [orders.layout, day.layout, timed_layout], needed: spared, shown: shown)

  // The marks have no say in the figures of the officer's own plan.
  claim result.forecast == forecast_for(day, orders)
  claim result.is_within == keeps_limits(result.forecast, all_machines)
  claim result.loss == loss_of(day, orders)
  claim result.minute == day.minute and result.act_by == deadline.act_by(day, orders)

  claim every choice in result.choices {
    choice
        == (if choice.is_timed {
          timed_plan
        } else {
          choice_with(day, choice.orders.layout, needed: spared)
        })
      and keeps_limits(forecast_for(day, choice.orders), all_machines)
      and (choice.loss < result.loss or not result.is_within)
  }

  claim is_cheapest_first(result.choices)
  claim every layout in layouts {
    if choice_with(day, layout, needed: spared) is some(other)
        and (other.loss < result.loss or not result.is_within) {
      result.choices.size > 0 and result.choices[0].loss <= other.loss
    }
  }

  // The timed plan is listed exactly when it beats all the others, and then it comes first.
  claim every i in 1..result.choices.size { not result.choices[i].is_timed }
  claim if timed_plan is some(plan) {
    (result.choices.first() == plan)
      == ((plan.loss < result.loss or not result.is_within) and every layout in layouts {
        if choice_with(day, layout, needed: spared) is some(other) { plan.loss < other.loss }
      })
  }

  claim result.no_margin
    == if result.standing == :over {
      without_margin(
        day,
        whole_day_choices(day, layouts, needed: spared)[0].orders.layout,
        result.choices[0].loss,
        needed: spared,
      )
    } else {
      none
    }

  // The harm: no choice pauses a needed machine, unless that's the only way out of a plan that's
  // over.
  claim if result.is_within or can_spare(day, layouts, needed) {
    (every choice in result.choices { choice.orders.spares(needed) })
      and if result.no_margin is some(choice) { choice.orders.spares(needed) }
  }

  // The harm: a timed plan that was shown isn't lost, so long as it spares the marks.
  claim every plan in shown {
    if plan.spares(needed)
        and timed_rule.is_timed_plan(day, plan)
        and (loss_of(day, plan) < result.loss or not result.is_within) {
      result.choices.size > 0 and result.choices[0].loss <= loss_of(day, plan)
    }
  }

  // The harm: doing without the margin never means going over a limit.
  claim if result.no_margin is some(choice) {
    keeps_limits(forecast_for(day, choice.orders), all_machines)
  }

  claim (result.standing is :within | :could_save) == result.is_within
  claim (result.standing == :could_save)
    == (result.is_within
      and result.choices.size > 0
      and result.loss - result.choices[0].loss >= 300)

  // The harm: the officer is never told that their plan is over without being shown a way out.
  claim if result.standing == :over { result.choices.size > 0 }
  claim if result.standing == :beyond_help { result.choices.is_empty() }

  forecast = forecast_for(day, orders)
  (is_within, loss) = (forecast.is_within(), loss_of(day, orders))
  tried = [orders.layout, day.layout] + proposed

  // A plan that's over has to be shown a way out, even if no way out spares every needed machine.
  spared = if is_within { needed } else { sparable(day, tried, needed) }
  whole_days = whole_day_choices(day, tried, needed: spared)
  prove if not is_within { whole_days.is_empty() == not silence_would_do(day) }

  // While the officer's own plan keeps the limits, only a cheaper one is worth offering.
  offered = listed(
    whole_days,
    timed_choice(day, [orders.layout, day.layout, timed_layout], needed: spared, shown: shown),
    if is_within { loss } else { none },
  )

  Review {
    minute: day.minute,
    forecast,
    is_within,
    loss,
    choices: offered,
    no_margin: if is_within or whole_days.is_empty() {
      none
    } else {
      without_margin(day, whole_days[0].orders.layout, offered[0].loss, needed: spared)
    },
    standing: standing(is_within, loss, offered),
    act_by: deadline.act_by(day, orders),
  }
}

// The choices to list, if they have to cost less than `ceiling`.
fn listed(whole_days: [Choice], found: Choice?, ceiling: Int?) -> List<Choice> {
  proved require is_cheapest_first(whole_days) and every it in whole_days { not it.is_timed }
  proved require if found is some(plan) { plan.is_timed }
  claim is_cheapest_first(result)
  claim every it in result {
    is_under(it, ceiling) and if it.is_timed { found == it } else { whole_days.has(it) }
  }

  claim every it in whole_days {
    if is_under(it, ceiling) { result.size > 0 and result[0].loss <= it.loss }
  }

  claim every i in 1..result.size { not result[i].is_timed }
  claim if found is some(plan) {
    (result.first() == plan)
      == (is_under(plan, ceiling) and every it in whole_days { plan.loss < it.loss })
  }

  var offered = whole_days.filter(it => is_under(it, ceiling))
  if found is some(plan) and is_under(plan, ceiling) and whole_days.all(it => plan.loss < it.loss) {
    offered.insert(0, plan)
  }

  offered
}

fn is_under(choice: Choice, ceiling: Int?) -> Bool {
  if ceiling is some(most) { choice.loss < most } else { true }
}

// Adding up a machine at a time gives the same as a minute at a time.
proof fn costs_add_up(booked: Pauses, now: Minute) {
  claim Machine.all.sum(m => idle_earnings(m, now, booked[Int(m)]))
    == range_list(now, period).sum(minute => earnings_missed(booked, minute))

  sum_by_rows_or_columns(
    Machine.all,
    range_list(now, period),
    (m, minute) => if is_due(m, minute) and is_paused(booked[Int(m)], minute) {
      m.earnings
    } else {
      0
    },
    m => idle_earnings(m, now, booked[Int(m)]),
    minute => earnings_missed(booked, minute),
  )
}
