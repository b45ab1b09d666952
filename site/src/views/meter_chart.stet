// One meter's record, minute by minute, with the average so far.
import ../console
import ../rules/figures { average_shown }
import ../rules/ground { Point }
import ../rules/ledger { Ledger }
import ../rules/sound
import ./paths
import ./plot { Plot, Scale }

const scale = Scale { low: 50, high: 85 }

// The line is broken at each gap, since nobody knows where it went.
fn readings_path(ledger: Ledger) -> Text {
  var runs: List<List<Point>> = [[]]
  for minute, entry in ledger.entries {
    match entry.reading {
      :heard(energy) => runs[runs.size - 1].push(scale.at(minute + 1, sound.level(F64(energy))))
      :unknown => runs.push([])
    }
  }

  runs.filter(run => not run.is_empty()).map(run => paths.line_through(run)).join(" ")
}

fn average_path(ledger: Ledger) -> Text {
  var points = List<Point>(), total = 0
  for minute, entry in ledger.entries {
    total += entry.charge
    points.push(scale.at(minute + 1, sound.average_level(total, minute + 1)))
  }

  paths.line_through(points)
}

pub view MeterChart() {
  neighbor = console.selected
  ledger = console.day.ledger(neighbor)
  average = average_shown(ledger.used, ledger.entries.size, ledger.limit)

  <section class="panel meter-chart">
    <h2>"What {neighbor.label}'s meter heard"</h2>
    <ul class="chart-key">
      <li class="tone-street">"Each minute"</li>
      <li class="so-far">"Average so far, {average.to_fixed(1)} dB"</li>
      <li class="tone-limit">"Limit"</li>
      <li class="tone-unknown">"Unknown, and charged as at least the limit"</li>
    </ul>
    <Plot
      label="The meter's record"
      scale={scale}
      ticks={[50.0, 60.0, 70.0, 80.0]}
      unit=" dB"
      limit={neighbor.limit}
      ledger={ledger}
    >
      <path class="readings" d={readings_path(ledger)}/>
      <path class="running-average" d={average_path(ledger)}/>
    </Plot>
  </section>
}
