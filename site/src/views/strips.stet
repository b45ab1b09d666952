// Each machine's day from left to right, with its working hours and its pauses.
import icons { Icon }
import ../console
import ../previewing
import ../rules/clock { Minute, period, time_text }
import ../rules/figures { in_words, percent_of_day }
import ../rules/machines { Machine }
import ../rules/pauses { Pause }
import ../rules/schedule
import ./booking

pub view Strips() {
  <section class="panel strips" aria-label="Each machine's day">
    <header>
      <h2>"Each machine's day"</h2>
      <ul class="chart-key">
        <li class="key-due">"Due"</li>
        <li class="key-past">"Was paused"</li>
        <li class="key-booked">"Booked"</li>
        <li class="key-offered">"Choice"</li>
        <li class="key-needed"><Icon name={icons.star}/>"Needed"</li>
      </ul>
    </header>
    <div class="rows" class.previewing={previewing.orders is not none}>
      for machine in Machine.all {
        <span class="tag-chip tone-{machine.name}" aria-hidden="true">{machine.tag}</span>
        <Strip machine={machine} offered={previewing.orders?.pause_of(machine)}/>
        <BookButton machine={machine}/>
        <NeededButton machine={machine}/>
      }
      <div class="axis"><Hours/></div>
    </div>
  </section>
}

pub view Hours() {
  <div class="hours faint" aria-hidden="true">
    for minute in 0..=period by 120 {
      <span style.left="{percent_of_day(minute)}%">{time_text(minute)}</span>
    }
  </div>
}

view BookButton(machine: Machine) {
  live booked = console.booking(machine).map(it => "{time_text(it.from)}–{time_text(it.until)}")

  <button
    class="small"
    class.has-booking={@booked is not none}
    aria-label={match @booked {
      some(text) => "Change {machine.label}'s pause, {text}"
      none => "Book a pause for {machine.label}"
    }}
    aria-haspopup="dialog"
    disabled={console.has_finished(machine)}
    on.click={booking.open(machine)}
  >
    {@booked else "Book a pause"}
  </button>
}

view NeededButton(machine: Machine) {
  <button
    class="small needed"
    aria-label="{machine.label} needed"
    aria-pressed={console.is_needed(machine)}
    disabled={not console.can_toggle_needed(machine)}
    on.click={console.toggle_needed(machine)}
  >
    <Icon name={icons.star}/><span>"Needed"</span>
  </button>
}

// `offered` is the pause that a choice or a draft would give the machine.
pub view Strip(machine: Machine, offered: Pause?) {
  live past = console.day.past_pauses(machine)
  live booked = console.booking(machine)

  <div
    class="strip tone-{machine.name}"
    role="img"
    aria-label={description(machine, @past, @booked)}
  >
    for it in schedule.stints(machine) key it.from {
      <Span class="due" from={it.from} until={it.until}/>
    }
    for it in @past key it.from { <Span class="past" from={it.from} until={it.until}/> }
    if @booked is some(it) { <Span class="booked" from={it.from} until={it.until}/> }
    if offered is some(it) { <Span class="offered" from={it.from} until={it.until}/> }
    <span class="present" style.left="{percent_of_day(console.day.minute)}%"></span>
  </div>
}

view Span(from: Minute, until: Minute, ...span) {
  <span
    style.left="{percent_of_day(from)}%"
    style.width="{percent_of_day(until - from)}%"
    ...
  ></span>
}

fn description(machine: Machine, past: [Pause], booked: Pause?) -> Text {
  hours = schedule.stints(machine).map(it => times(it.from, it.until))
  var text = "{machine.label} is due {in_words(hours)}."
  if not past.is_empty() {
    text += " It was paused {in_words(past.map(it => times(it.from, it.until)))}."
  }

  if booked is some(it) { text += " It's booked to pause {times(it.from, it.until)}." }
  text
}

fn times(from: Minute, until: Minute) -> Text { "from {time_text(from)} until {time_text(until)}" }
