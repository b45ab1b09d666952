// Where the officer's plan stands, and the choices that would do better.
import icons { Icon }
import ../console
import ../previewing
import ../rules/choice { Choice }
import ../rules/clock { period, time_text }
import ../rules/figures { dollars, in_words }
import ../rules/ground { Neighbor }
import ../rules/day { Orders }
import ../rules/machines { Machine }
import ../rules/schedule
import ./coming_up { ComingUp }
import ./double_clicks
import ./wording

fn names_over() -> List<Text> {
  Neighbor.all
    .filter(it => not console.forecast.outlooks[Int(it)].is_within())
    .map(it => "{it.label}")
}

fn headline() -> Text {
  match console.standing {
    :within => "On course for every limit"
    :could_save => "You could lose {dollars(console.loss - console.choices[0].loss)} less"
    :over => match names_over() {
      [name] => "{name} is heading over its limit"
      names => "{names.size} neighbors are heading over their limits"
    }
    :beyond_help => wording.dangers(console.forecast, "Too late for")
  }
}

fn explanation() -> Text {
  match console.standing {
    :within | :could_save => "Your plan keeps every neighbor within their limit."
    :over if not console.unspared.is_empty() => "The console has found no way to keep the limits without pausing a needed machine, so these choices pause {in_words(wording.labels(console.unspared))}."
    :over => "Apply a choice below, or try your own on the map."
    :beyond_help =>
      "Even a silent site is projected to end over the limit, so nothing is recommended."
  }
}

pub view AdvicePanel() {
  <section
    class="panel advice {console.standing.name}"
    aria-label="Advice"
    on.pointerleave={previewing.clear()}
  >
    <header role="status">
      if console.is_within {
        <Icon name={icons.circle_check}/>
      } else {
        <Icon name={icons.triangle_alert}/>
      }
      <div>
        <h2>{headline()}</h2>
        <p class={if console.unspared.is_empty() { "faint" } else { "unspared" }}>
          {explanation()}
        </p>
      </div>
    </header>
    if console.act_by is some(minute) {
      <p class="deadline">
        <strong>"Act by {time_text(minute)}"</strong>
        <span class="faint">"After that, even a silent site is projected over."</span>
      </p>
    }
    <p class="legend faint">
      <span>"What keeps running"</span><span>"Production lost, now to {time_text(period)}"</span>
    </p>
    <ul tabindex="-1">
      <li class="own">
        <p class="steps">"Your plan"</p>
        <Fleet orders={console.orders}/>
        <strong class="loss">{dollars(console.loss)}</strong>
        if console.is_within {
          <span class="mark good">"Complies"</span>
        } else {
          <span class="mark bad">"Over"</span>
        }
      </li>
      for i, choice in console.listed key (i, double_clicks.presses) {
        <ChoiceRow index={i} choice={choice}/>
      }
    </ul>
    if console.choices.is_empty() { <NothingToOffer/> }
    if console.standing == :beyond_help { <PauseEverything/> }
    if console.choices.count(it => it.kind == :whole_day) <= 1 or coming_up.has_bookings {
      <ComingUp/>
    }
    <double_clicks.Cover/>
  </section>
}

const no_margin_warning = "It only just fits, so a loud minute could send it over again."

view ChoiceRow(index: Int, choice: Choice) {
  live steps = wording.changes(
    console.orders,
    choice.orders,
    console.day.minute,
    is_timed: choice.kind == :timed,
  )

  <li
    class="choice"
    class.best={index == 0}
    on.pointerenter={previewing.point_at(index)}
    on.pointerleave={previewing.clear()}
  >
    <p class="steps">
      if choice.kind == :timed { <strong class="timed">"Timed"</strong>" " }
      {@steps}
    </p>
    if choice.kind == :no_margin {
      <p class="warning faint"><strong>"No margin"</strong>" {no_margin_warning}"</p>
    }
    <Fleet orders={choice.orders}/>
    <strong class="loss">{dollars(choice.loss)}</strong>
    <button
      class="small"
      class.primary={index == 0}
      aria-label="Apply choice {index + 1}"
      aria-description={
        if choice.kind == :no_margin {
          "{@steps} No margin. {no_margin_warning}"
        } else if choice.kind == :timed {
          "Timed. {@steps}"
        } else {
          @steps
        }
      }
      on.focus={previewing.point_at(index)}
      on.blur={previewing.clear()}
      on.click={
        previewing.clear()
        console.give(choice.orders)
        double_clicks.ignore_second_press(event)
      }
    >
      "Apply"
    </button>
  </li>
}

// How much of its remaining work a machine does.
type Workload = full | part | off

fn workload(orders: Orders, machine: Machine) -> Workload {
  minutes = schedule.minutes_left(machine, console.day.minute, pause: orders.pause_of(machine))
  if minutes == 0 { return :off }
  if minutes < schedule.minutes_left(machine, console.day.minute) { :part } else { :full }
}

fn fleet_label(orders: Orders) -> Text {
  var parts = List<Text>()
  for (load, lead) in [(Workload.full, "Running"), (Workload.part, "Running part of the time")] {
    machines = Machine.all.filter(machine => workload(orders, machine) == load)
    if not machines.is_empty() { parts.push("{lead}: {in_words(wording.labels(machines))}") }
  }

  if parts.is_empty() { "Nothing runs" } else { parts.join(". ") }
}

view Fleet(orders: Orders) {
  <p class="fleet" role="img" aria-label={fleet_label(orders)}>
    for machine in wording.machines_left(console.day.minute) {
      <span class="tag-chip tone-{machine.name} {workload(orders, machine).name}">
        {machine.tag}
      </span>
    }
  </p>
}

view NothingToOffer() {
  <p class="nothing faint">
    if not console.is_within {
      "The projection leans loud, so pausing now may yet keep a limit whose allowance isn't overspent, but that's no promise. It also keeps any excess small, and protects the other neighbors."
    } else if console.loss == 0 {
      "Every machine can work to the end of its shift."
    } else if wording.machines_left(console.day.minute).any(it => console.is_needed(it)) {
      "The console has found nothing cheaper that leaves everyone 2% to spare and pauses no needed machine."
    } else {
      "The console has found nothing cheaper that leaves everyone 2% to spare. As the day goes on, there's often room to restart a machine."
    }
  </p>
}

// This isn't a choice, since it's projected to go over too.
view PauseEverything() {
  <div class="last-resort" tabindex="-1">
    if console.forecast.production.sum() > 0 {
      <button on.click={console.pause_everything()}>"Pause everything"</button>
    }
  </div>
}
