// Which of the needed machines the advice can leave without a pause.
import ./choice { Choice }
import ./day { Day }
import ./forecast { unpaused_forecast }
import ./machines { Machine, MachineSet, no_machines }
import ./plan { keeps_limits }
import ./screens { Layout }

pub spec fn can_spare(day: Day, layouts: [Layout], machines: MachineSet) -> Bool {
  any layout in layouts { keeps_limits(unpaused_forecast(day, layout), machines) }
}

// The needed machines that the advice can leave without a pause. That's all of them, unless none of
// these layouts has room for that.
pub fn sparable(day: Day, layouts: [Layout], needed: MachineSet) -> MachineSet {
  claim needed.has_all(result)
  claim if can_spare(day, layouts, needed) { result == needed }
  claim result == no_machines or can_spare(day, layouts, result)

  // The harm: no mark is set aside that could have been kept along with the rest.
  claim every machine: Machine {
    if needed.has(machine) and not result.has(machine) {
      not can_spare(day, layouts, result.toggled(machine))
    }
  }

  if needed == no_machines { return needed }
  plan.fitting(layouts.map(it => unpaused_forecast(day, it)), needed)
}

// The needed machines that one of these choices pauses all the same.
pub fn unspared(choices: [Choice], needed: MachineSet) -> List<Machine> {
  Machine.all.filter(
    it => needed.has(it) and choices.any(choice => choice.orders.pause_of(it) is not none)
  )
}
