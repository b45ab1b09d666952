// How the day turned out. It takes the place of the advice once the period is over.
import icons { Icon }
import ../console
import ../rules/day { Day, move_cost }
import ../rules/figures { dollars, in_words, percent }
import ../rules/ground { Neighbor }
import ../rules/machines { Machine }
import ../rules/schedule

const full_production: Int = Machine.all.sum(it => it.earnings * schedule.minutes_left(it, 0))

fn names_overspent(day: Day) -> List<Text> {
  Neighbor.all
    .filter(it => day.ledger(it).used > day.ledger(it).allowance())
    .map(it => "{it.label}")
}

pub view Report() {
  live over = names_overspent(console.day)
  live kept = percent(full_production - console.day.lost(), full_production).floor()
  live unknown_minutes = console.day.ledgers.sum(ledger => ledger.unknown_minutes())

  <section class="panel report" aria-label="Report">
    <header role="status" class={if @over.is_empty() { "good" } else { "bad" }}>
      <Icon name={if @over.is_empty() { icons.badge_check } else { icons.triangle_alert }}/>
      <h2>
        if @over.is_empty() {
          "Day {console.day.world.seed} ended within every limit"
        } else {
          "Day {console.day.world.seed} ended over the limit at {in_words(@over)}"
        }
      </h2>
    </header>
    <dl>
      <div><dt>"Production kept"</dt><dd>"{@kept.to_fixed(0)}%"</dd></div>
      <div><dt>"Lost to pauses"</dt><dd>{dollars(console.day.lost_to_pauses)}</dd></div>
      <div>
        <dt>{console.day.screens_moved.with_noun("screen move", "screen moves")}</dt>
        <dd>{dollars(console.day.screens_moved * move_cost)}</dd>
      </div>
    </dl>
    <p class="caveat faint">
      "The meters missed {@unknown_minutes} minutes between them. Each was charged at the limit or more, so those averages are partly estimates."
    </p>
    <Truth/>
    <footer>
      <button class="primary" on.click={console.start_next_day()}>"Next day"</button>
      <button on.click={console.start_day(console.day.world.seed)}>"Try this day again"</button>
    </footer>
  </section>
}

// The simulation's secret, which the console was never told.
view Truth() {
  <div>
    <h3>"How loud the machines really were, and the console's error"</h3>
    <ul>
      for machine in Machine.all {
        truth = console.day.world.true_power(machine)
        <li>
          <span class="tag-chip tone-{machine.name}">{machine.tag}</span>
          <span class="truth">{truth.to_fixed(1)}</span>
          <small class="error faint">{signed(console.day.estimate.power(machine) - truth)}</small>
        </li>
      }
    </ul>
  </div>
}

fn signed(decibels: F64) -> Text {
  size = decibels.abs().to_fixed(1)
  if size == "0.0" { size } else if decibels < 0.0 { "−{size}" } else { "+{size}" }
}

expect signed(-0.04) == "0.0" and signed(-0.26) == "−0.3" and signed(1.0) == "+1.0"
