// The machines on the map. Pressing one pauses or restarts it.
import ../console
import ../rules/clock { time_text }
import ../rules/ground { Point, point }
import ../rules/machines { Kind, Machine }
import ../rules/schedule
import ../rules/screens

pub view MachineMarker(machine: Machine) {
  live minute = console.day.minute
  live is_paused = not console.running.has(machine) and not console.has_finished(machine)
  live is_working = not @is_paused and schedule.is_due(machine, @minute)
  live is_parked = machine.kind == :truck and not @is_working
  live place = if @is_parked { parking(machine) } else { schedule.place(machine, @minute) }
  live heading = if @is_parked { -90.0 } else { heading_of(machine, @minute) }

  <g
    class="machine tone-{machine.name}"
    class.working={@is_working}
    class.moving={console.is_running}
    style.translate="{@place.x.round_to(1)}px {@place.y.round_to(1)}px"
    role="button"
    tabindex="0"
    aria-label="{if @is_paused { "Restart" } else { "Pause" }} {machine.label}"
    aria-description={if console.is_needed(machine) { some("Needed") } else { none }}
    aria-disabled={console.has_finished(machine)}
    data-machine={machine.name}
    on.keydown.enter={if not event.repeat { console.toggle_machine(machine) }}
    on.keydown.space.prevent={if not event.repeat { console.toggle_machine(machine) }}
  >
    <circle class="highlight" r="3.4"/>
    // Seen or not, this keeps the button's middle on the body, where a screen reader may press it.
    <circle class="pulse" r="7"/>
    <g class="body" transform="rotate({@heading.to_fixed(0)})"><Body kind={machine.kind}/></g>
    <g class="tag" transform="translate(0 4.9)">
      <rect x="-2.6" y="-1.5" width="5.2" height="3" rx="1"/>
      <text y="0.75">{machine.tag}</text>
    </g>
    if console.is_needed(machine) {
      <g class="needed" transform="translate(-2.8 -2.8)">
        <circle r="1.8"/>
        <path d="M 0 -1.4 L 0.82 1.13 L -1.33 -0.43 H 1.33 L -0.82 1.13 z"/>
      </g>
    }
    if @is_paused {
      <g class="paused" transform="translate(2.8 -2.8)">
        <circle r="1.8"/>
        <path d="M -0.55 -0.8 v 1.6 M 0.55 -0.8 v 1.6"/>
      </g>
    }
  </g>
}

// A truck that isn't working waits by the gate.
fn parking(truck: Machine) -> Point {
  point(if truck == :truck_1 { 54.0 } else { 60.0 }, 78)
}

// A truck faces the way that it's going, and the others face away from the middle of the site.
fn heading_of(machine: Machine, minute: Int) -> F64 {
  here = schedule.place(machine, minute)
  if machine.kind != :truck { return (here - schedule.haul_middle).degrees() }
  (schedule.place(machine, minute + 1) - here).degrees()
}

// Each machine is seen from above, facing right.
view Body(kind: Kind) {
  match kind {
    :breaker => {
      <path class="tracks" d="M -3 -1.6 h 4 M -3 1.6 h 4"/>
      <rect x="-2.7" y="-1.3" width="3.2" height="2.6" rx="0.6"/>
      <path class="tool" d="M 0.3 0 h 2.4 m 0 -0.5 l 1.2 0.5 l -1.2 0.5 z"/>
    }
    :drill => {
      <path class="tracks" d="M -3 -1.5 h 3.4 M -3 1.5 h 3.4"/>
      <rect x="-2.8" y="-1.2" width="3.4" height="2.4" rx="0.4"/>
      <circle cx="2" r="1.4"/>
      <circle class="hole" cx="2" r="0.5"/>
    }
    :truck => {
      <rect x="-3.2" y="-1.3" width="4.4" height="2.6" rx="0.3"/>
      <rect class="hole" x="-2.7" y="-0.8" width="3.4" height="1.6" rx="0.2"/>
      <rect x="1.5" y="-1.15" width="1.8" height="2.3" rx="0.6"/>
    }
  }
}

// Where a breaker or a drill goes next, and when it starts there.
pub view NextSpot(machine: Machine) {
  next = schedule.next_stint(machine, console.day.minute) else return
  spot = next.spot else return
  is_there = spot == schedule.place(machine, console.day.minute)

  <g class="next-spot tone-{machine.name}" transform="translate({spot.x} {spot.y})">
    if is_there {
      <text y={label_offset(spot, 8.8, -5.0)}>"from {time_text(next.from)}"</text>
    } else {
      <circle r="1.3"/>
      <text y={label_offset(spot, 3.9, -2.4)}>"{machine.tag} {time_text(next.from)}"</text>
    }
  </g>
}

// A label goes below its spot, unless a screen would cover it there and not above.
fn label_offset(spot: Point, below: F64, above: F64) -> F64 {
  [below, above].first_where(it => not is_covered(spot + point(0, it))) else below
}

// Whether any screen, with its letter and knob, reaches a label that's written on this point.
fn is_covered(baseline: Point) -> Bool {
  middle = baseline - point(0, 0.7)
  screens.walls_of(console.orders.layout).any(wall => {
    gaps = List.filled_by(15, i => wall.start + wall.span * (F64(i) / 14.0) - middle)
    gaps.any(gap => gap.x.abs() < 6.0 and gap.y.abs() < 2.6)
  })
}
