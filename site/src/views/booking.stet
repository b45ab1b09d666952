// Booking, changing and cancelling a machine's pause, in a dialog.
import widgets/dialog
import ../console
import ../rules/clock { period, time_text }
import ../rules/figures { dollars }
import ../rules/machines { Machine }
import ../rules/pauses { Pause, Refusal }
import ../rules/schedule
import ./strips { Hours, Strip }

const usual_minutes = 60

var editing: Machine? = none

// The clock stops, so that a start which is now doesn't slip into the past.
pub fn open(machine: Machine) {
  console.stop_clock()
  @editing = machine
}

pub view Booking() {
  if @editing is some(machine) {
    <dialog.Dialog class="booking" aria-label="{machine.label}'s pause" on.close={@editing = none}>
      <Form machine={machine}/>
    </dialog.Dialog>
  }
}

fn first_draft(machine: Machine) -> (Text, Text) {
  if console.booking(machine) is some(it) { return (time_text(it.from), time_text(it.until)) }
  now = console.day.minute
  (time_text(now), time_text(min(now + usual_minutes, period)))
}

fn read_pause(machine: Machine, from: Str, until: Str) -> Pause {
  schedule.pause_for(
    machine,
    console.day.minute,
    clock.read_time(from) else fail Refusal.no_time,
    clock.read_time(until) else fail Refusal.no_time,
  )
}

fn reason(refusal: Refusal) -> Text {
  match refusal {
    :no_time => "Give both times, in hours and whole minutes."
    :no_work_left => "This machine has no work left."
    :starts_too_soon => "A pause can't start in the past. It's now {time_text(console.day.minute)}."
    :ends_too_soon => "A pause has to end after it starts."
    :ends_too_late => "A pause has to end by {time_text(period)}."
  }
}

view Form(machine: Machine) {
  var from = first_draft(machine).0
  var until = first_draft(machine).1
  var refusal: Refusal? = none
  live draft: Pause? = read_pause(machine, @from, @until) catch _ { none }

  fn close_with(pause: Pause?) {
    console.book(machine, pause)
    @editing = none
  }

  fn submit() {
    close_with(read_pause(machine, @from, @until)) catch why { @refusal = why }
  }

  <form novalidate on.submit={submit()} on.input={@refusal = none}>
    <h2>"Pause {machine.label}"</h2>
    <div class="day"><Strip machine={machine} offered={@draft}/><Hours/></div>
    <div class="times">
      <label>"From" <input type="time" autofocus value={edit @from}/></label>
      <label>"Until" <input type="time" value={edit @until}/></label>
    </div>
    if @refusal is some(why) {
      <p class="bad" role="alert">{reason(why)}</p>
    } else if @draft is not none {
      <p class="price faint">
        "This pause would lose {dollars(schedule.pause_cost(machine, console.day.minute, @draft))}."
      </p>
    } else {
      <p class="faint">"It can start now or later, and has to end by {time_text(period)}."</p>
    }
    <footer>
      if console.booking(machine) is not none {
        <button type="button" class="remove" on.click={close_with(none)}>"Cancel pause"</button>
      }
      <button type="button" on.click={@editing = none}>"Close"</button>
      <button class="primary">"Book pause"</button>
    </footer>
  </form>
}
