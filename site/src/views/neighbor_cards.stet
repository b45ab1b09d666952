// Each neighbor's projected average, and how their allowance is going.
import ../console
import ../rules/clock { period, time_text }
import ../rules/figures { average_shown, percent }
import ../rules/forecast { runs_out_at }
import ../rules/ground { Neighbor }
import ../rules/ledger { Shares }
import ../rules/machines { Machine }
import ../rules/plan { Outlook }

pub view NeighborCards() {
  <div class="cards" role="group" aria-label="Neighbors">
    for neighbor in Neighbor.all { <Card neighbor={neighbor}/> }
  </div>
}

view Card(neighbor: Neighbor) {
  live outlook = console.forecast.outlooks[Int(neighbor)]
  live projected = @outlook.projected()
  live is_within = @outlook.is_within()
  live average = average_shown(@projected, period, @outlook.limit)
  live unknown_minutes = console.day.ledger(neighbor).unknown_minutes()

  <button
    class="plain panel neighbor"
    class.over={not @is_within}
    aria-pressed={console.selected == neighbor}
    on.click={console.select(neighbor)}
  >
    <span class="heading">
      <strong>{neighbor.label}</strong>
      <span class="limit faint">"limit {neighbor.limit.to_fixed(0)} dB"</span>
    </span>
    <span class="reading">
      <span class="average">{@average.to_fixed(1)}</span>
      <span class="faint">
        if console.day.is_over() { " dB average" } else { " dB projected" }
      </span>
    </span>
    <AllowanceBar shares={console.day.ledger(neighbor).shares()} outlook={@outlook}/>
    <span class="heading">
      <span class="left">{left_text(@outlook.used, @outlook.allowance())}</span>
      if @unknown_minutes > 0 {
        <span class="unknown faint">"{@unknown_minutes} min unknown"</span>
      }
    </span>
    <span class="verdict">{verdict(neighbor)}</span>
  </button>
}

// This rounds down, so that it never promises more than there is.
fn left_text(used: Int, allowance: Int) -> Text {
  if used > allowance { "None left" } else { "{(allowance - used) * 100 / allowance}% left" }
}

fn verdict(neighbor: Neighbor) -> Text {
  match runs_out_at(console.day, console.orders, neighbor) {
    none => if console.day.is_over() {
      "Within the limit"
    } else {
      "Lasts until {time_text(period)}"
    }
    some(minute) if minute == console.day.minute => "Allowance overspent"
    some(minute) => "Runs out at {time_text(minute)}"
  }
}

// The bar has what each source has used, and then, more faintly, what each is expected to add.
view AllowanceBar(shares: Shares, outlook: Outlook) {
  live whole = max(outlook.allowance(), outlook.projected())

  fn width(energy: Int) -> F64 { percent(energy, @whole).round_to(2) }

  <span class="bar" aria-hidden="true" style.--limit="{width(outlook.allowance())}%">
    for machine in Machine.all {
      <span class="tone-{machine.name}" style.width="{width(shares.of(machine))}%"></span>
    }
    <span class="tone-street" style.width="{width(shares.street)}%"></span>
    <span class="tone-unknown" style.width="{width(shares.unknown)}%"></span>
    for machine in Machine.all {
      if outlook.machines[Int(machine)] == 0 { continue }
      <span
        class="to-come tone-{machine.name}"
        style.width="{width(outlook.machines[Int(machine)])}%"
      ></span>
    }
    <span class="to-come tone-street" style.width="{width(outlook.street)}%"></span>
  </span>
}
