// The parts of the map that never change. One unit is a meter.
import ../rules/ground { Area, building_site, district }
import ../rules/schedule { haul_middle, haul_radii }

const trees = [
  (8, 10), (16, 6), (15, 18), (42, 9), (47, 17), (118, 8), (127, 15), (137, 7), (148, 17), (160, 9),
  (168, 20), (9, 81), (17, 82), (144, 82), (46, 108), (56, 110), (66, 107), (144, 108), (156, 110),
  (167, 107), (12, 108),
]

pub view Block(area: Area, ...rect) {
  <rect x={area.left} y={area.top} width={area.width()} height={area.height()} .../>
}

pub view Ground() {
  <Block class="land" area={district}/>
  <path class="road" d="M 0 94 H 176 M 30 0 V 116"/>
  <path class="lane-line" d="M 0 94 H 25 M 35 94 H 176 M 30 0 V 89 M 30 99 V 116"/>
  <Block class="dirt" area={building_site}/>
  <g class="haul-road">
    <ellipse cx={haul_middle.x} cy={haul_middle.y} rx={haul_radii.x} ry={haul_radii.y}/>
    <path d="M 63 58 V 90"/>
  </g>
  <path class="footings" d="M 74 54 h 28 v 8 h -28 z m 7 0 v 8 m 7 0 v -8 m 7 0 v 8"/>
  <g class="playground">
    <rect x="152" y="75" width="21" height="11" rx="1"/>
    <path d="M 162.5 75 v 11"/>
    <circle cx="162.5" cy="80.5" r="2.2"/>
  </g>
}

// What stands above the noise map.
pub view Landmarks() {
  for i, (x, y) in trees key i {
    <circle class="tree" cx={x} cy={y} r={2.6 + F64(i % 3) * 0.5}/>
  }
  <path class="fence" d="M 59 86 H 38 V 26 H 138 V 86 H 67"/>
  <text class="street-name" x="40" y="101.2">"Market Street"</text>
  <text class="street-name" transform="translate(24.6 26) rotate(-90)">"Kiln Lane"</text>
}

// The cars are only decoration, and move while the clock runs.
pub view Traffic(is_moving: Bool) {
  <g class="traffic" class.moving={is_moving}>
    for i in 0..4 {
      <rect
        class="car eastward"
        y="95.2"
        width="4.2"
        height="1.8"
        rx="0.7"
        style.animation-delay="{-1450 * i - 500}ms"
      />
      <rect
        class="car westward"
        y="91"
        width="4.2"
        height="1.8"
        rx="0.7"
        style.animation-delay="{-1270 * i - 900}ms"
      />
    }
    <rect class="car southward" x="27" width="1.8" height="4.2" rx="0.7"/>
    <rect class="car northward" x="31.2" width="1.8" height="4.2" rx="0.7"/>
  </g>
}
