// Puts the advice together: where the officer's own plan stands, and which choices are listed.
import ./choice { Choice, is_cheapest_first }
import ./clock { Minute }
import ./day { Day, Orders }
import ./deadline
import ./forecast { forecast_for, silence_would_do }
import ./ground { neighbor_count }
import ./machines { MachineSet, all_machines, no_machines }
import ./plan { Forecast, keeps_limits }
import ./pricing { loss_of, worthwhile_saving }
import ./screens { Layout }
import ./sparing { can_spare, sparable }
import ./timed_advice { timed_choice }
import ./timed_rule { is_timed_plan }
import ./whole_day_advice { choice_with, whole_day_choices, without_margin }

pub type Standing = within | could_save | over | beyond_help

pub fn standing(is_within: Bool, loss: Int, offered: [Choice]) -> Standing {
  // The harm: a plan that breaks a limit is never called compliant.
  claim (result is :within | :could_save) == is_within
  claim (result == :beyond_help) == (not is_within and offered.is_empty())

  // The figure is written out, so that a change to the constant can't change the rule unnoticed.
  claim (result == :could_save)
    == (is_within and offered.size > 0 and loss - offered[0].loss >= 300)

  if offered.is_empty() {
    return if is_within { :within } else { :beyond_help }
  }

  if not is_within { return :over }
  if loss - offered[0].loss >= worthwhile_saving { :could_save } else { :within }
}

// All that the officer is told about their orders.
pub type Review {
  pub readonly minute: Minute,
  pub readonly forecast: Forecast,
  pub readonly is_within: Bool,
  pub readonly loss: Int,
  pub readonly choices: List<Choice>,
  // This is kept apart from the ordinary choices, since it has no say in the standing.
  pub readonly no_margin: Choice?,
  pub readonly standing: Standing,
  pub readonly act_by: Minute?,
}
  claim @forecast.outlooks.size == neighbor_count
  claim (@standing is :within | :could_save) == keeps_limits(@forecast, all_machines)
  // The harm: the officer is never left without advice while a silent site is projected to do.
  claim (@standing == :beyond_help) == not keeps_limits(@forecast, no_machines)
  claim (@act_by is not none) == (@standing == :over)
  claim if @act_by is not none { @choices.size > 0 }

// The ordinary choices, and then any that has no margin.
pub fn Review.listed(self) -> List<Choice> {
  if @no_margin is some(last) { @choices + [last] } else { @choices }
}

// The choices have the screens where the orders put them, where they stand, or as they've been
// proposed: `proposed` is for the whole-day choices, and `timed_layout` for the timed one. That may
// also be one of the plans that were `shown` earlier in this minute.
pub fn review(
  day: Day,
  orders: Orders,
  needed: MachineSet,
  proposed: [Layout],
  timed_layout: Layout,
  shown: [Orders] = [],
) -> Review {
  spec layouts = [orders.layout, day.layout] + proposed
  spec spared = if keeps_limits(forecast_for(day, orders), all_machines) {
    needed
  } else {
    sparable(day, layouts, needed)
  }

  spec timed_plan =
    timed_choice(day, [orders.layout, day.layout, timed_layout], needed: spared, shown: shown)

  // The marks have no say in the figures of the officer's own plan.
  claim result.forecast == forecast_for(day, orders)
  claim result.is_within == keeps_limits(result.forecast, all_machines)
  claim result.loss == loss_of(day, orders)
  claim result.minute == day.minute and result.act_by == deadline.act_by(day, orders)

  claim every choice in result.choices {
    choice
        == (if choice.kind == :timed {
          timed_plan
        } else {
          choice_with(day, choice.orders.layout, needed: spared)
        })
      and keeps_limits(forecast_for(day, choice.orders), all_machines)
      and (choice.loss < result.loss or not result.is_within)
  }

  claim is_cheapest_first(result.choices)
  claim every layout in layouts {
    if choice_with(day, layout, needed: spared) is some(other)
        and (other.loss < result.loss or not result.is_within) {
      result.choices.size > 0 and result.choices[0].loss <= other.loss
    }
  }

  // The timed plan is listed exactly when it beats all the others, and then it comes first.
  claim every i in 1..result.choices.size { result.choices[i].kind != :timed }
  claim if timed_plan is some(plan) {
    (result.choices.first() == plan)
      == ((plan.loss < result.loss or not result.is_within) and every layout in layouts {
        if choice_with(day, layout, needed: spared) is some(other) { plan.loss < other.loss }
      })
  }

  claim result.no_margin
    == if result.standing == :over {
      without_margin(
        day,
        whole_day_choices(day, layouts, needed: spared)[0].orders.layout,
        result.choices[0].loss,
        needed: spared,
      )
    } else {
      none
    }

  // The harm: no choice pauses a needed machine, unless that's the only way out of a plan that's
  // over.
  claim if result.is_within or can_spare(day, layouts, needed) {
    (every choice in result.choices { choice.orders.spares(needed) })
      and if result.no_margin is some(choice) { choice.orders.spares(needed) }
  }

  // The harm: a timed plan that was shown isn't lost, so long as it spares the marks.
  claim every plan in shown {
    if plan.spares(needed)
        and is_timed_plan(day, plan)
        and (loss_of(day, plan) < result.loss or not result.is_within) {
      result.choices.size > 0 and result.choices[0].loss <= loss_of(day, plan)
    }
  }

  // The harm: doing without the margin never means going over a limit.
  claim if result.no_margin is some(choice) {
    keeps_limits(forecast_for(day, choice.orders), all_machines)
  }

  claim (result.standing is :within | :could_save) == result.is_within
  claim (result.standing == :could_save)
    == (result.is_within
      and result.choices.size > 0
      and result.loss - result.choices[0].loss >= 300)

  // The harm: the officer is never told that their plan is over without being shown a way out.
  claim if result.standing == :over { result.choices.size > 0 }
  claim if result.standing == :beyond_help { result.choices.is_empty() }

  forecast = forecast_for(day, orders)
  (is_within, loss) = (forecast.is_within(), loss_of(day, orders))
  tried = [orders.layout, day.layout] + proposed

  // A plan that's over has to be shown a way out, even if no way out spares every needed machine.
  spared = if is_within { needed } else { sparable(day, tried, needed) }
  whole_days = whole_day_choices(day, tried, needed: spared)
  prove if not is_within { whole_days.is_empty() == not silence_would_do(day) }

  // While the officer's own plan keeps the limits, only a cheaper one is worth offering.
  offered = worth_offering(
    whole_days,
    timed_choice(day, [orders.layout, day.layout, timed_layout], needed: spared, shown: shown),
    if is_within { loss } else { none },
  )

  Review {
    minute: day.minute,
    forecast,
    is_within,
    loss,
    choices: offered,
    no_margin: if is_within or whole_days.is_empty() {
      none
    } else {
      without_margin(day, whole_days[0].orders.layout, offered[0].loss, needed: spared)
    },
    standing: standing(is_within, loss, offered),
    act_by: deadline.act_by(day, orders),
  }
}

// The ordinary choices, if they have to cost less than `ceiling`.
fn worth_offering(whole_days: [Choice], found: Choice?, ceiling: Int?) -> List<Choice> {
  proved require is_cheapest_first(whole_days) and every it in whole_days { it.kind != :timed }
  proved require if found is some(plan) { plan.kind == :timed }
  claim is_cheapest_first(result)
  claim every it in result {
    is_under(it, ceiling) and if it.kind == :timed { found == it } else { whole_days.has(it) }
  }

  claim every it in whole_days {
    if is_under(it, ceiling) { result.size > 0 and result[0].loss <= it.loss }
  }

  claim every i in 1..result.size { result[i].kind != :timed }
  claim if found is some(plan) {
    (result.first() == plan)
      == (is_under(plan, ceiling) and every it in whole_days { plan.loss < it.loss })
  }

  var offered = whole_days.filter(it => is_under(it, ceiling))
  if found is some(plan) and is_under(plan, ceiling) and whole_days.all(it => plan.loss < it.loss) {
    offered.insert(0, plan)
  }

  offered
}

fn is_under(choice: Choice, ceiling: Int?) -> Bool {
  if ceiling is some(most) { choice.loss < most } else { true }
}
