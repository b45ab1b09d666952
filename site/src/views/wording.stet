// Sentences about plans.
import ../rules/clock { Minute, time_text }
import ../rules/pauses { Pause, is_paused, left_of, rest_of_day }
import ../rules/day { Orders }
import ../rules/figures { in_words }
import ../rules/ground { Neighbor }
import ../rules/machines { Machine }
import ../rules/plan { Forecast, Prospect }
import ../rules/schedule
import ../rules/screens

// The machines that still have work to do.
pub fn machines_left(minute: Minute) -> List<Machine> {
  Machine.all.filter(machine => schedule.minutes_left(machine, minute) > 0)
}

// What has to be done to get from one set of orders to another. If `is_timed`, every pause is given
// with its times, even one that stays as it is.
pub fn changes(from: Orders, to: Orders, now: Minute, is_timed: Bool = false) -> Text {
  moved = List.filled_by(screens.screen_count, i => i).filter(i => from.layout[i] != to.layout[i])
  var paused = List<Text>(), restarted = List<Text>(), cancelled = List<Text>()
  var booked = List<Text>(), kept = List<Text>()
  for machine in machines_left(now) {
    (had, gets) = (left_of(from.pause_of(machine), now), left_of(to.pause_of(machine), now))
    is_restart = is_paused(had, now) and not is_paused(gets, now)
    if is_restart { restarted.push(machine.label) }

    // A restart ends the old pause, so there's no more to say of it.
    match (if is_restart { none } else { had }, gets) {
      (none, none) => {}
      (some(_), none) => cancelled.push("{machine.label}'s pause")
      (none, some(next)) if next == rest_of_day(now) and not is_timed => paused.push(machine.label)
      (none, some(next)) => booked.push("{machine.label} {times(next, now)}")
      (some(last), some(next)) if last != next =>
        booked.push("{machine.label} {times(next, now)} (not {times(last, now)})")
      (some(_), some(next)) => if is_timed {
        kept.push("{machine.label} paused {times(next, now)}")
      }
    }
  }

  steps = [
    step(if moved.size == 1 { "Move screen" } else { "Move screens" }, moved.map(screens.letter)),
    step("Pause", paused),
    step("Restart", restarted),
    step("Cancel", cancelled),
    step("Pause", booked),
    step("Keep", kept),
  ]

  steps.filter(text => not text.is_empty()).join(" ")
}

fn times(pause: Pause, now: Minute) -> Text {
  "from {if pause.from == now { "now" } else { time_text(pause.from) }} until {time_text(pause.until)}"
}

fn step(verb: Str, names: [Text]) -> Text {
  if names.is_empty() { "" } else { "{verb} {in_words(names)}." }
}

pub fn labels(machines: [Machine]) -> List<Text> { machines.map(machine => "{machine.label}") }

// Names the neighbors whom even a silent site is projected to leave over their limits. `lead`
// goes before those who are overspent.
pub fn dangers(forecast: Forecast, lead: Str) -> Text {
  (too_late, at_risk) = (names_with(:too_late, forecast), names_with(:at_risk, forecast))
  var clauses = List<Text>()
  if not too_late.is_empty() { clauses.push("{lead} {in_words(too_late)}") }
  if not at_risk.is_empty() {
    clauses.push("{in_words(at_risk)} {if at_risk.size == 1 { "is" } else { "are" }} at risk")
  }

  clauses.join("; ")
}

fn names_with(prospect: Prospect, forecast: Forecast) -> List<Text> {
  Neighbor.all
    .filter(it => forecast.outlooks[Int(it)].prospect() == prospect)
    .map(it => "{it.label}")
}
