// The site from above.
import browser
import ../console
import ../dragging
import ../pointing
import ../rules/ground { Neighbor, district }
import ../rules/machines { Machine }
import ../rules/screens { screen_count }
import ./buildings { Building }
import ./noise_layer { NoiseKey, NoiseLayer }
import ./plant { MachineMarker, NextSpot }
import ./scenery
import ./screen_markers { PendingMoves, Preview, ScreenMarker }

pub view SiteMap() {
  <section class="map" aria-label="Site map">
    <div
      role="presentation"
      on.mount={dragging.hold_page_still(element)}
      on.pointerdown={pointing.press(event)}
      on.pointerup={pointing.release(event)}
      on.pointercancel={dragging.cancel()}
      on.click={pointing.click(event)}
    >
      <svg
        viewBox="0 0 {district.width()} {district.height()}"
        role="group"
        aria-label="The site"
        on.pointermove={dragging.follow(event)}
      >
        <scenery.Ground/>
        <NoiseLayer/>
        <scenery.Traffic is_moving={console.is_running}/>
        <scenery.Landmarks/>
        for neighbor in Neighbor.all { <Building neighbor={neighbor}/> }
        for machine in Machine.all { <NextSpot machine={machine}/> }
        <Preview/>
        for index in 0..screen_count { <ScreenMarker index={index}/> }
        for machine in Machine.all { <MachineMarker machine={machine}/> }
      </svg>
    </div>
    <footer><NoiseKey/><PendingMoves/></footer>
  </section>
}
