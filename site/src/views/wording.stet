// Sentences about plans.
import ../rules/clock { Minute }
import ../rules/pauses { running_at }
import ../rules/day { Orders }
import ../rules/figures { in_words }
import ../rules/ground { Neighbor }
import ../rules/machines { Machine }
import ../rules/plan { Forecast, Prospect }
import ../rules/schedule
import ../rules/screens

// The machines that still have work to do.
pub fn machines_left(minute: Minute) -> List<Machine> {
  Machine.all.filter(machine => schedule.minutes_left(machine, minute) > 0)
}

// What has to be done to get from one set of orders to another.
pub fn changes(from: Orders, to: Orders, minute: Minute) -> Text {
  moved = List.filled_by(screens.screen_count, i => i).filter(i => from.layout[i] != to.layout[i])
  (ran, runs) = (running_at(from.pauses, minute), running_at(to.pauses, minute))
  changed = machines_left(minute).filter(it => ran.has(it) != runs.has(it))
  steps = [
    step(if moved.size == 1 { "Move screen" } else { "Move screens" }, moved.map(screens.letter)),
    step("Pause", labels(changed.filter(it => ran.has(it)))),
    step("Restart", labels(changed.filter(it => runs.has(it)))),
  ]

  steps.filter(text => not text.is_empty()).join(" ")
}

fn step(verb: Str, names: [Text]) -> Text {
  if names.is_empty() { "" } else { "{verb} {in_words(names)}." }
}

pub fn labels(machines: [Machine]) -> List<Text> { machines.map(machine => "{machine.label}") }

// Names the neighbors whom even a silent site is projected to leave over their limits. `lead`
// goes before those who are overspent.
pub fn dangers(forecast: Forecast, lead: Str) -> Text {
  (too_late, at_risk) = (names_with(:too_late, forecast), names_with(:at_risk, forecast))
  var clauses = List<Text>()
  if not too_late.is_empty() { clauses.push("{lead} {in_words(too_late)}") }
  if not at_risk.is_empty() {
    clauses.push("{in_words(at_risk)} {if at_risk.size == 1 { "is" } else { "are" }} at risk")
  }

  clauses.join("; ")
}

fn names_with(prospect: Prospect, forecast: Forecast) -> List<Text> {
  Neighbor.all
    .filter(it => forecast.outlooks[Int(it)].prospect() == prospect)
    .map(it => "{it.label}")
}
