// The neighbors on the map, each with their meter's latest reading.
import ../console
import ../rules/ground { Area, Neighbor }
import ../rules/ledger { Reading }
import ../rules/sound
import ./scenery

table footprint(neighbor: Neighbor) -> Area {
  :alder  => Area { left: 54, top: 3, right: 110, bottom: 16 }
  :school => Area { left: 152, top: 32, right: 173, bottom: 72 }
  :mill   => Area { left: 76, top: 103, right: 132, bottom: 114 }
  :birch  => Area { left: 3, top: 32, right: 21, bottom: 72 }
}

pub view Building(neighbor: Neighbor) {
  live reading = console.day.ledger(neighbor).latest()
  live is_within = console.forecast.outlooks[Int(neighbor)].is_within()

  area = footprint(neighbor)

  <g
    class="building"
    class.selected={console.selected == neighbor}
    class.over={not @is_within}
    class.meter-out={@reading == :unknown}
    role="presentation"
    on.click={console.select(neighbor)}
  >
    <scenery.Block class="roof" area={area} rx="1"/>
    <g transform="translate({(area.left + area.right) / 2.0} {(area.top + area.bottom) / 2.0})">
      <g class="sign" class.tall={area.height() > area.width()}>
        <text class="name" y="-0.9">{neighbor.label}</text>
        <text class="now" y="2.7">{reading_text(@reading)}</text>
      </g>
    </g>
    <circle class="meter" cx={neighbor.meter.x} cy={neighbor.meter.y} r="1.3"/>
  </g>
}

fn reading_text(reading: Reading) -> Text {
  match reading {
    :heard(energy) => "{sound.level(F64(energy)).to_fixed(0)} dB now"
    :unknown => "unknown"
  }
}
