// Where the officer's plan stands, and the choices that would do better.
import icons { Icon }
import ../console
import ../previewing
import ../rules/choice { Choice }
import ../rules/clock { period, time_text }
import ../rules/figures { dollars }
import ../rules/day { Orders }
import ../rules/schedule
import ./coming_up { ComingUp }
import ./double_clicks
import ./wording

pub view AdvicePanel() {
  <section
    class="panel advice {console.standing.name}"
    aria-label="Advice"
    on.pointerleave={previewing.clear()}
  >
    <header role="status">
      if console.is_within {
        <Icon name={icons.circle_check}/>
      } else {
        <Icon name={icons.triangle_alert}/>
      }
      <div>
        <h2>{wording.headline(console.review)}</h2>
        <p class={if console.unspared.is_empty() { "faint" } else { "unspared" }}>
          {wording.explanation(console.standing, console.unspared)}
        </p>
      </div>
    </header>
    if console.act_by is some(minute) {
      <p class="deadline">
        <strong>"Act by {time_text(minute)}"</strong>
        <span class="faint">"After that, even a silent site is projected over."</span>
      </p>
    }
    <p class="legend faint">
      <span>"What keeps running"</span><span>"Production lost, now to {time_text(period)}"</span>
    </p>
    <ul tabindex="-1">
      <li class="own">
        <p class="steps">"Your plan"</p>
        <Fleet orders={console.orders}/>
        <strong class="loss">{dollars(console.loss)}</strong>
        if console.is_within {
          <span class="mark good">"Complies"</span>
        } else {
          <span class="mark bad">"Over"</span>
        }
      </li>
      for i, choice in console.listed key (i, double_clicks.presses) {
        <ChoiceRow index={i} choice={choice}/>
      }
    </ul>
    if console.choices.is_empty() {
      <p class="nothing faint">{wording.why_no_choice(console.review, console.needed)}</p>
    }
    if console.standing == :beyond_help { <PauseEverything/> }
    if console.choices.count(it => it.kind == :whole_day) <= 1 or coming_up.has_bookings {
      <ComingUp/>
    }
    <double_clicks.Cover/>
  </section>
}

view ChoiceRow(index: Int, choice: Choice) {
  live steps = wording.changes(
    console.orders,
    choice.orders,
    console.day.minute,
    is_timed: choice.kind == :timed,
  )

  <li
    class="choice"
    class.best={index == 0}
    on.pointerenter={previewing.point_at(index)}
    on.pointerleave={previewing.clear()}
  >
    <p class="steps">
      if choice.kind == :timed { <strong class="timed">"Timed"</strong>" " }
      {@steps}
    </p>
    if choice.kind == :no_margin {
      <p class="warning faint"><strong>"No margin"</strong>" {wording.no_margin_warning}"</p>
    }
    <Fleet orders={choice.orders}/>
    <strong class="loss">{dollars(choice.loss)}</strong>
    <button
      class="small"
      class.primary={index == 0}
      aria-label="Apply choice {index + 1}"
      aria-description={wording.spoken_choice(choice.kind, @steps)}
      on.focus={previewing.point_at(index)}
      on.blur={previewing.clear()}
      on.click={
        previewing.clear()
        console.give(choice.orders)
        double_clicks.ignore_second_press(event)
      }
    >
      "Apply"
    </button>
  </li>
}

view Fleet(orders: Orders) {
  <p class="fleet" role="img" aria-label={wording.spoken_fleet(orders, console.day.minute)}>
    for machine in wording.machines_left(console.day.minute) {
      load = schedule.workload(machine, console.day.minute, orders.pause_of(machine))
      <span class="tag-chip tone-{machine.name} {load.name}">{machine.tag}</span>
    }
  </p>
}

// This isn't a choice, since it's projected to go over too.
view PauseEverything() {
  <div class="last-resort" tabindex="-1">
    if console.forecast.production.sum() > 0 {
      <button on.click={console.pause_everything()}>"Pause everything"</button>
    }
  </div>
}
