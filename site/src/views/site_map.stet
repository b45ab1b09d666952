// The site from above.
import ../console
import ../rules/ground { Neighbor, district }
import ../rules/machines { Machine }
import ./noise_layer { NoiseKey, NoiseLayer }
import ../dragging
import ../rules/screens { screen_count }
import ./screen_markers { PendingMoves, ScreenMarker }
import ./plant { MachineMarker, NextSpot }
import ./scenery

pub view SiteMap() {
  <section class="map" aria-label="Site map">
    <svg
      viewBox="0 0 {district.width()} {district.height()}"
      role="group"
      aria-label="The site"
      on.pointermove={dragging.follow(event)}
    >
      <scenery.Ground/>
      <NoiseLayer/>
      <scenery.Traffic is_moving={console.is_running}/>
      <scenery.Landmarks/>
      for neighbor in Neighbor.all { <Building neighbor={neighbor}/> }
      for machine in Machine.all { <NextSpot machine={machine}/> }
      for machine in Machine.all { <MachineMarker machine={machine}/> }
      for index in 0..screen_count { <ScreenMarker index={index}/> }
    </svg>
    <footer><NoiseKey/><PendingMoves/></footer>
  </section>
}

view Building(neighbor: Neighbor) {
  area = scenery.footprint(neighbor)

  <g class="building">
    <scenery.Block class="roof" area={area} rx="1"/>
    <text class="name" x={(area.left + area.right) / 2.0} y={(area.top + area.bottom) / 2.0}>
      {neighbor.label}
    </text>
    <circle class="meter" cx={neighbor.meter.x} cy={neighbor.meter.y} r="1.2"/>
  </g>
}
