// When the clock stops for the officer. A reason counts once, as it arises.
import ./advice { Review }
import ./clock { Minute, period }
import ./ground { neighbor_count }
import ./machines { MachineSet, all_machines, no_machines }
import ./plan { total_with }

// A neighbor is in danger when even a silent site is projected over their limit.
pub type Reason = in_danger | goes_over | way_out | cheaper_way

spec fn keeps_limit(review: Review, running: MachineSet, neighbor: Int) -> Bool {
  outlook = review.forecast.outlooks[neighbor]
  total_with(outlook, running) <= outlook.limit * period
}

// The most pressing reason that has arisen between two reviews, apart from a last warning.
pub fn reason_to_stop(before: Review, now: Review) -> Reason? {
  spec someone_is_in_danger = any i in 0..neighbor_count {
    keeps_limit(before, no_machines, i) and not keeps_limit(now, no_machines, i)
  }

  spec someone_goes_over = any i in 0..neighbor_count {
    keeps_limit(before, all_machines, i) and not keeps_limit(now, all_machines, i)
  }

  // The harm: no neighbor goes over or into danger unannounced, however the others stand.
  claim (result == :in_danger) == someone_is_in_danger
  claim (result == :goes_over) == (someone_goes_over and not someone_is_in_danger)

  // Otherwise, it stops just for a new standing that needs something from the officer.
  claim (result is not none)
    == (someone_is_in_danger
      or someone_goes_over
      or (now.standing != before.standing and now.standing != :within))

  claim if result == :way_out { before.standing == :beyond_help and now.standing == :over }
  claim if result == :cheaper_way { now.standing == :could_save }

  if is_anyone_newly_over(before, now, no_machines) { return :in_danger }
  if is_anyone_newly_over(before, now, all_machines) { return :goes_over }
  if now.standing == before.standing { return none }
  match now.standing {
    :over => :way_out
    :could_save => :cheaper_way
    :within | :beyond_help => none
  }
}

fn is_anyone_newly_over(before: Review, now: Review, running: MachineSet) -> Bool {
  for i, outlook in now.forecast.outlooks {
    if before.forecast.outlooks[i].is_within(running: running)
        and not outlook.is_within(running: running) {
      return true
    }
  }

  false
}

const minutes_of_warning = 30

// The time to act by, if it has come near between two reviews.
pub fn last_warning(before: Review, now: Review) -> Minute? {
  // The figure is written out, so that a change to the constant can't change the rule unnoticed.
  spec was_near = before.act_by is some(earlier) and earlier <= before.minute + 30
  spec is_near = now.act_by is some(latest) and latest <= now.minute + 30
  claim result == if is_near and not was_near { now.act_by } else { none }

  // The harm: a last warning is never given when there's nothing left to offer.
  claim if result is not none { now.choices.size > 0 }

  if is_time_short(now) and not is_time_short(before) { now.act_by } else { none }
}

fn is_time_short(review: Review) -> Bool {
  review.act_by is some(minute) and minute - review.minute <= minutes_of_warning
}
