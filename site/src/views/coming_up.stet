// The next few starts on the timetable, so that the officer can get a screen there first, and the
// next few stops and restarts that have been booked.
import ../console
import ../rules/clock { Minute, time_text }
import ../rules/ground { Neighbor }
import ../rules/machines { Machine }
import ../rules/pauses { is_paused }
import ../rules/schedule { Stint }

const most_shown = 3

data Event { minute: Minute, machine: Machine, what: Text }

fn is_on(machine: Machine, minute: Minute) -> Bool {
  not is_paused(console.orders.pause_of(machine), minute)
}

fn starts(machine: Machine) -> List<Event> {
  schedule.stints(machine).map(it => Event {
    minute: it.from,
    machine,
    what: "{if is_on(machine, it.from) { "starts" } else { "would start" }} {whereabouts(it)}",
  })
}

fn stop_and_restart(machine: Machine) -> List<Event> {
  pause = console.booking(machine) else return []
  stop = Event { minute: pause.from, machine, what: "pauses until {time_text(pause.until)}" }
  if schedule.minutes_left(machine, pause.until) == 0 { return [stop] }
  what = if schedule.is_due(machine, pause.until) { "restarts" } else { "ends its pause" }
  [stop, Event { minute: pause.until, machine, what }]
}

fn soonest(events: [Event]) -> List<Event> {
  var ahead = events.filter(it => it.minute > console.day.minute).sorted_by(it => it.minute)
  ahead.truncate(most_shown)
  ahead
}

live booked = soonest(Machine.all.flat_map(stop_and_restart))

pub live has_bookings = not @booked.is_empty()

fn whereabouts(stint: Stint) -> Text {
  spot = stint.spot else return "on the haul road"
  nearest = Neighbor.all.min_by(it => (it.meter - spot).length().to_int_clamped())
    else panic("no neighbors")
  "{(nearest.meter - spot).length().to_fixed(0)} m from {nearest.label}"
}

pub view ComingUp() {
  live events = (@booked + soonest(Machine.all.flat_map(starts))).sorted_by(it => it.minute)

  if not @events.is_empty() {
    <div class="coming-up">
      <h3 class="faint">"Coming up"</h3>
      for i, event in @events key i {
        machine = event.machine
        <p>
          <time>{time_text(event.minute)}</time>
          <span
            class="tag-chip tone-{machine.name}"
            class.off={not is_on(machine, event.minute)}
            aria-hidden="true"
          >
            {machine.tag}
          </span>
          <span class="what">"{machine.label} {event.what}"</span>
        </p>
      }
    </div>
  }
}
