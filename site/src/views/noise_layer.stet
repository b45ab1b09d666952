// The noise map's colored bands, and their key.
import ../console
import ../rules/noise_map { NoiseMap }
import ./paths

// The bands are 3 dB apart, so each has twice the energy of the one before.
table Band | level: F64 | color: Literal {
  murmur   | 65.0       | "#222a5e"
  hum      | 68.0       | "#3c2f82"
  clatter  | 71.0       | "#673493"
  din      | 74.0       | "#97398f"
  racket   | 77.0       | "#c6477d"
  roar     | 80.0       | "#ee6a68"
}

pub view NoiseLayer() {
  live map =
    NoiseMap(console.day.estimate, console.day.minute, console.running, console.orders.layout)

  <g class="noise" aria-hidden="true">
    for band in Band.all {
      <path
        d={@map.contours(band.level).map(points => paths.shape_round(points)).join(" ")}
        style.fill={band.color}
      />
    }
  </g>
}

pub view NoiseKey() {
  <p class="key">
    <span class="faint">"Estimated site noise, dB"</span>
    <span class="bands">
      for band in Band.all {
        <span style.background-color={band.color}>{band.level.to_fixed(0)}</span>
      }
    </span>
  </p>
}
