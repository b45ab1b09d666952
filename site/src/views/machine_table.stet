// Each machine's estimated loudness, its share of one neighbor's noise, and what a pause would do.
import fields
import extra/data_table { column }
import ../console
import ../rules/clock { period, time_text }
import ../rules/figures { dollars, percent, share_text }
import ../rules/forecast { unpaused_forecast }
import ../rules/ledger { Shares }
import ../rules/machines { Machine }
import ../rules/schedule
import ../rules/sound

// `relief` is how many decibels lower the projection is with the machine paused than running.
data Row { machine: Machine, power: F64, share: Int, relief: F64, cost: Int }
Row is fields.Fields

// A machine that's surely this many decibels above its plate is flagged as worn.
const worn_margin = 1.5

live unpaused = unpaused_forecast(console.day, console.orders.layout)

// The other machines keep their bookings, and this one's is left out.
fn row_for(machine: Machine, shares: Shares) -> Row {
  outlook = console.forecast.outlooks[Int(console.selected)]
  without = outlook.projected() - outlook.machines[Int(machine)]
  noise = @unpaused.outlooks[Int(console.selected)].machines[Int(machine)]
  Row {
    machine,
    power: console.day.estimate.power(machine),
    share: shares.of(machine),
    relief: sound.level(F64(without + noise)) - sound.level(F64(without)),
    cost: @unpaused.production[Int(machine)],
  }
}

pub view MachineTable() {
  live shares = console.day.ledger(console.selected).shares()
  live rows = Machine.all.map(machine => row_for(machine, @shares))
  live columns = [
    column("machine", "Machine"),
    column("power", "Power, dB"),
    column("share", "Share"),
    column("relief", "Saves"),
    column("cost", "Costs"),
    column("runs", "Runs", has_data: false),
  ]
  live table = data_table.table(@rows, row => "{row.machine.name}", @columns)

  <section class="panel machines">
    <header>
      <h2>"Who has used {console.selected.label}'s allowance"</h2>
      <p class="others faint">
        "Street {share_text(@shares.street, @shares.total())} · Unknown {share_text(@shares.unknown, @shares.total())}"
      </p>
    </header>
    <data_table.Table table={@table} label="Machines" cards={false}>
      view cell(row, field) {
        match field {
          "machine" => <Name machine={row.machine}/>
          "power" => <Power machine={row.machine}/>
          "share" => <Share machine={row.machine} part={row.share} whole={@shares.total()}/>
          "relief" => <span class="relief">"{row.relief.to_fixed(1)} dB"</span>
          "cost" => <span class="cost">{dollars(row.cost)}</span>
          else => <Switch machine={row.machine}/>
        }
      }
    </data_table.Table>
    <p class="note faint">
      "Saves and Costs are for pausing that machine from now until {time_text(period)}."
    </p>
  </section>
}

view Name(machine: Machine) {
  live is_on = console.running.has(machine)

  <span class="name" tabindex="0" data-tip={activity(machine)}>
    <span class="tag-chip tone-{machine.name}" class.off={not @is_on}>{machine.tag}</span>
    <span class="label">{machine.label}</span>
  </span>
}

fn activity(machine: Machine) -> Text {
  stints = schedule.stints(machine)
  "Works {time_text(stints[0].from)} to {time_text(stints[stints.size - 1].until)}, for {dollars(machine.earnings * 60)} an hour"
}

// The margin is two standard deviations.
view Power(machine: Machine) {
  live power = console.day.estimate.power(machine)
  live margin = 2.0 * console.day.estimate.doubt(machine)

  <span class="power" tabindex="0" data-tip="Its plate says {machine.kind.rated.to_fixed(0)} dB">
    if @power - @margin > machine.kind.rated + worn_margin { <span class="worn">"worn "</span> }
    {@power.to_fixed(1)}
    <small class="faint">" ±{@margin.to_fixed(1)}"</small>
  </span>
}

view Share(machine: Machine, part: Int, whole: Int) {
  <span class="share tone-{machine.name}" style.--share="{percent(part, whole).round_to(1)}%">
    {share_text(part, whole)}
  </span>
}

view Switch(machine: Machine) {
  <input
    type="checkbox"
    role="switch"
    aria-label="{machine.label} runs"
    checked={console.running.has(machine)}
    disabled={console.has_finished(machine)}
    on.change={console.toggle_machine(machine)}
  />
}
