// Sentences about plans and the advice.
import ../rules/advice { Review, Standing }
import ../rules/choice { ChoiceKind }
import ../rules/clock { Minute, time_text }
import ../rules/pauses { Pause, is_paused, left_of, rest_of_day }
import ../rules/day { Orders }
import ../rules/figures { dollars, in_words }
import ../rules/ground { Neighbor }
import ../rules/machines { Machine, MachineSet }
import ../rules/plan { Forecast, Prospect }
import ../rules/schedule { Workload }
import ../rules/screens

pub const no_margin_warning = "It only just fits, so a loud minute could send it over again."

pub fn headline(review: Review) -> Text {
  match review.standing {
    :within => "On course for every limit"
    :could_save => "You could lose {dollars(review.loss - review.choices[0].loss)} less"
    :over => match names_heading_over(review.forecast) {
      [name] => "{name} is heading over its limit"
      names => "{names.size} neighbors are heading over their limits"
    }
    :beyond_help => dangers(review.forecast, "Too late for")
  }
}

fn names_heading_over(forecast: Forecast) -> List<Text> {
  Neighbor.all.filter(it => not forecast.outlooks[Int(it)].is_within()).map(it => "{it.label}")
}

pub fn explanation(standing: Standing, unspared: [Machine]) -> Text {
  match standing {
    :within | :could_save => "Your plan keeps every neighbor within their limit."
    :over if not unspared.is_empty() => "The console has found no way to keep the limits without pausing a needed machine, so these choices pause {in_words(labels(unspared))}."
    :over => "Apply a choice below, or try your own on the map."
    :beyond_help =>
      "Even a silent site is projected to end over the limit, so nothing is recommended."
  }
}

pub fn why_no_choice(review: Review, needed: MachineSet) -> Text {
  if not review.is_within {
    "The projection leans loud, so pausing now may yet keep a limit whose allowance isn't overspent, but that's no promise. It also keeps any excess small, and protects the other neighbors."
  } else if review.loss == 0 {
    "Every machine can work to the end of its shift."
  } else if machines_left(review.minute).any(it => needed.has(it)) {
    "The console has found nothing cheaper that leaves everyone 2% to spare and pauses no needed machine."
  } else {
    "The console has found nothing cheaper that leaves everyone 2% to spare. As the day goes on, there's often room to restart a machine."
  }
}

// A choice's steps with its label, for a screen reader.
pub fn spoken_choice(kind: ChoiceKind, steps: Str) -> Text {
  match kind {
    :whole_day => steps
    :timed => "Timed. {steps}"
    :no_margin => "{steps} No margin. {no_margin_warning}"
  }
}

// What keeps running under these orders, for a screen reader.
pub fn spoken_fleet(orders: Orders, now: Minute) -> Text {
  var parts = List<Text>()
  for (load, lead) in [(Workload.full, "Running"), (Workload.part, "Running part of the time")] {
    machines = Machine.all.filter(it => schedule.workload(it, now, orders.pause_of(it)) == load)
    if not machines.is_empty() { parts.push("{lead}: {in_words(labels(machines))}") }
  }

  if parts.is_empty() { "Nothing runs" } else { parts.join(". ") }
}

// The machines that still have work to do.
pub fn machines_left(minute: Minute) -> List<Machine> {
  Machine.all.filter(machine => schedule.minutes_left(machine, minute) > 0)
}

// What has to be done to get from one set of orders to another. If `is_timed`, every pause is given
// with its times, even one that stays as it is.
pub fn changes(from: Orders, to: Orders, now: Minute, is_timed: Bool = false) -> Text {
  moved = List.filled_by(screens.screen_count, i => i).filter(i => from.layout[i] != to.layout[i])
  var paused = List<Text>(), restarted = List<Text>(), cancelled = List<Text>()
  var booked = List<Text>(), kept = List<Text>()
  for machine in machines_left(now) {
    (had, gets) = (left_of(from.pause_of(machine), now), left_of(to.pause_of(machine), now))
    is_restart = is_paused(had, now) and not is_paused(gets, now)
    if is_restart { restarted.push(machine.label) }

    // A restart ends the old pause, so there's no more to say of it.
    match (if is_restart { none } else { had }, gets) {
      (none, none) => {}
      (some(_), none) => cancelled.push("{machine.label}'s pause")
      (none, some(next)) if next == rest_of_day(now) and not is_timed => paused.push(machine.label)
      (none, some(next)) => booked.push("{machine.label} {times(next, now)}")
      (some(last), some(next)) if last != next =>
        booked.push("{machine.label} {times(next, now)} (not {times(last, now)})")
      (some(_), some(next)) => if is_timed {
        kept.push("{machine.label} paused {times(next, now)}")
      }
    }
  }

  steps = [
    step(if moved.size == 1 { "Move screen" } else { "Move screens" }, moved.map(screens.letter)),
    step("Pause", paused),
    step("Restart", restarted),
    step("Cancel", cancelled),
    step("Pause", booked),
    step("Keep", kept),
  ]

  steps.filter(text => not text.is_empty()).join(" ")
}

fn times(pause: Pause, now: Minute) -> Text {
  "from {if pause.from == now { "now" } else { time_text(pause.from) }} until {time_text(pause.until)}"
}

fn step(verb: Str, names: [Text]) -> Text {
  if names.is_empty() { "" } else { "{verb} {in_words(names)}." }
}

fn labels(machines: [Machine]) -> List<Text> { machines.map(machine => "{machine.label}") }

// Names the neighbors whom even a silent site is projected to leave over their limits. `lead`
// goes before those who are overspent.
pub fn dangers(forecast: Forecast, lead: Str) -> Text {
  (too_late, at_risk) = (names_with(:too_late, forecast), names_with(:at_risk, forecast))
  var clauses = List<Text>()
  if not too_late.is_empty() { clauses.push("{lead} {in_words(too_late)}") }
  if not at_risk.is_empty() {
    clauses.push("{in_words(at_risk)} {if at_risk.size == 1 { "is" } else { "are" }} at risk")
  }

  clauses.join("; ")
}

fn names_with(prospect: Prospect, forecast: Forecast) -> List<Text> {
  Neighbor.all
    .filter(it => forecast.outlooks[Int(it)].prospect() == prospect)
    .map(it => "{it.label}")
}
