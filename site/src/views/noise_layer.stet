// The noise map's colored bands, and their key.
import ../console
import ../rules/noise_map { NoiseMap }
import ./paths

table Band | level: F64 | color: Literal {
  murmur   | 60.0       | "#232a63"
  hum      | 65.0       | "#452f85"
  din      | 70.0       | "#7d3590"
  racket   | 75.0       | "#b84381"
  roar     | 80.0       | "#e8666a"
}

pub view NoiseLayer() {
  live map = NoiseMap(
    console.day.estimate, console.day.minute, console.orders.running, console.orders.layout,
  )

  <g class="noise" aria-hidden="true">
    for band in Band.all {
      <path
        d={@map.contours(band.level).map(points => paths.shape_round(points)).join(" ")}
        style.fill={band.color}
      />
    }
  </g>
}

pub view NoiseKey() {
  <p class="key">
    <span class="faint">"Estimated site noise, dB"</span>
    <span class="bands">
      for band in Band.all {
        <span style.background-color={band.color}>{band.level.to_fixed(0)}</span>
      }
    </span>
  </p>
}
