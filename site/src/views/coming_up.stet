// The next few starts on the timetable, so that the officer can get a screen there first.
import ../console
import ../rules/clock { time_text }
import ../rules/ground { Neighbor }
import ../rules/machines { Machine }
import ../rules/schedule { Stint }

const most_shown = 3

fn next_starts(minute: Int) -> List<(Machine, Stint)> {
  var starts = Machine.all.flat_map(
    machine => schedule.stints(machine).filter(it => it.from > minute).map(it => (machine, it))
  )
  starts.sort_by(((_, stint)) => stint.from)
  starts.truncate(most_shown)
  starts
}

fn whereabouts(stint: Stint) -> Text {
  spot = stint.spot else return "on the haul road"
  nearest = Neighbor.all.min_by(it => (it.meter - spot).length().to_int_clamped())
    else panic("no neighbors")
  "{(nearest.meter - spot).length().to_fixed(0)} m from {nearest.label}"
}

pub view ComingUp() {
  live starts = next_starts(console.day.minute)

  if not @starts.is_empty() {
    <div class="coming-up">
      <h3 class="faint">"Coming up"</h3>
      for (machine, stint) in @starts key (machine, stint.from) {
        is_on = console.running.has(machine)
        <p>
          <time>{time_text(stint.from)}</time>
          <span class="tag-chip tone-{machine.name}" class.off={not is_on} aria-hidden="true">
            {machine.tag}
          </span>
          <span class="what">
            "{machine.label} {if is_on { "starts" } else { "would start" }} {whereabouts(stint)}"
          </span>
        </p>
      }
    </div>
  }
}
