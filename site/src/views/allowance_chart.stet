// How one neighbor's allowance has been used, source by source, and where it's heading.
import ../console
import ../rules/clock { period }
import ../rules/figures { percent }
import ../rules/forecast { used_by }
import ../rules/ground { Point }
import ../rules/ledger { Ledger, Shares }
import ../rules/machines { Machine }
import ./paths
import ./plot { Plot, Scale }

const minutes_between_points = 10

// The layers, from the bottom up.
const layer_names: List<Literal> = Machine.all.map(machine => machine.name) + ["street", "unknown"]

// The top of each layer at one minute.
data Stack { minute: Int, tops: List<Int> }

fn stack_of(minute: Int, shares: Shares) -> Stack {
  var tops = shares.machines[..] + [shares.street, shares.unknown]
  for i in 1..tops.size { tops[i] += tops[i - 1] }
  Stack { minute, tops }
}

fn stacks_of(ledger: Ledger) -> List<Stack> {
  var shares = Shares {}, stacks = List<Stack>()
  for minute, entry in ledger.entries {
    if minute % minutes_between_points == 0 { stacks.push(stack_of(minute, shares)) }
    shares.add(entry)
  }

  stacks + [stack_of(ledger.entries.size, shares)]
}

// The minutes from now to the end at which the projection is drawn.
fn minutes_ahead(now: Int) -> List<Int> {
  var minutes: List<Int> = [now]
  for minute in 0..=period by minutes_between_points {
    if minute > now { minutes.push(minute) }
  }

  minutes
}

pub view AllowanceChart() {
  live outlook = console.forecast.outlooks[Int(console.selected)]
  live projected = percent(@outlook.projected(), @outlook.allowance())
  live scale = Scale { low: 0, high: max(125.0, (@projected / 25.0).ceil() * 25.0) }
  live stacks = stacks_of(console.day.ledger(console.selected))

  fn at(minute: Int, energy: Int) -> Point {
    @scale.at(minute, percent(energy, @outlook.allowance()))
  }

  // Each layer is filled down to the floor, and the lower ones are painted over it.
  fn layer_path(layer: Int) -> Text {
    paths.shape_round(
      @stacks.map(it => at(it.minute, it.tops[layer])) + [at(console.day.minute, 0)]
    )
  }

  fn projection_path() -> Text {
    paths.line_through(
      minutes_ahead(console.day.minute)
        .map(minute => at(minute, used_by(console.day, console.orders, console.selected, minute)))
    )
  }

  <section class="panel allowance-chart">
    <h2>"Where {console.selected.label}'s allowance is going"</h2>
    <ul class="chart-key">
      for machine in Machine.all { <li class="tone-{machine.name}">{machine.tag}</li> }
      <li class="tone-street">"Street"</li>
      <li class="tone-unknown">"Unknown"</li>
      <li class="ahead">"Your plan"</li>
    </ul>
    <Plot
      label="The allowance used and projected"
      scale={@scale}
      ticks={[0.0, 50.0, 100.0]}
      unit="%"
      limit={100.0}
      ledger={console.day.ledger(console.selected)}
    >
      for layer in reverse 0..layer_names.size {
        <path class="layer tone-{layer_names[layer]}" d={layer_path(layer)}/>
      }
      <path class="projection" d={projection_path()}/>
    </Plot>
  </section>
}
