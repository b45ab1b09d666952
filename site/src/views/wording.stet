// Sentences about plans.
import ../rules/day { Orders }
import ../rules/figures { in_words }
import ../rules/machines { Machine }
import ../rules/schedule
import ../rules/screens

// The machines that still have work to do.
pub fn machines_left(minute: Int) -> List<Machine> {
  Machine.all.filter(machine => schedule.minutes_left(machine, minute) > 0)
}

// What has to be done to get from one set of orders to another.
pub fn changes(from: Orders, to: Orders, minute: Int) -> Text {
  moved = List.filled_by(screens.screen_count, i => i).filter(i => from.layout[i] != to.layout[i])
  changed = machines_left(minute).filter(it => from.running.has(it) != to.running.has(it))
  steps = [
    step(if moved.size == 1 { "Move screen" } else { "Move screens" }, moved.map(screens.letter)),
    step("Pause", labels(changed.filter(it => from.running.has(it)))),
    step("Restart", labels(changed.filter(it => to.running.has(it)))),
  ]

  steps.filter(text => not text.is_empty()).join(" ")
}

fn step(verb: Str, names: [Text]) -> Text {
  if names.is_empty() { "" } else { "{verb} {in_words(names)}." }
}

pub fn labels(machines: [Machine]) -> List<Text> { machines.map(machine => "{machine.label}") }
