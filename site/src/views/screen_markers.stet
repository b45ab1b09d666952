// The screens on the map, which can be dragged, turned and nudged with the keys.
import ../console
import ../dragging { knob_step, snapped }
import ../previewing
import ../rules/day { move_cost }
import ../rules/ground { point }
import ../rules/screens { Screen, screen_at, screen_length }

const half = screen_length / 2.0

fn placement(screen: Screen) -> Text { "translate({screen.x} {screen.y}) rotate({screen.turn})" }

pub view ScreenMarker(index: Int) {
  live screen = console.orders.layout[index]

  if @screen != console.day.layout[index] {
    <path class="was" d="M {-half} 0 H {half}" transform={placement(console.day.layout[index])}/>
  }
  <g
    class="screen"
    class.held={dragging.is_holding(index)}
    transform={placement(@screen)}
    role="application"
    tabindex="0"
    aria-label="Screen {screens.letter(index)}"
    aria-description="Arrow keys move it, R turns it, and T turns it a little."
    data-screen={index}
    on.keydown={nudge(index, event)}
  >
    <g class="panel-grip">
      <rect class="highlight" x={-half} y="-2" width={screen_length} height="4" rx="1"/>
      <rect class="board" x={-half} y="-0.6" width={screen_length} height="1.2" rx="0.3"/>
      <circle class="board" r="1.6"/>
      <text y="0.72" transform="rotate({-@screen.turn})">{screens.letter(index)}</text>
    </g>
    <g class="turn-grip">
      <circle class="highlight" cx={half} r="2.2"/>
      <circle class="knob" cx={half} r="1"/>
    </g>
  </g>
}

fn nudge(index: Int, event: KeyEvent) {
  if event.ctrl or event.meta or event.alt { return }
  screen = console.orders.layout[index]
  angle = F64(screen.turn)
  (east, south, degrees) = match event.key {
    "ArrowLeft" => (-1, 0, angle)
    "ArrowRight" => (1, 0, angle)
    "ArrowUp" => (0, -1, angle)
    "ArrowDown" => (0, 1, angle)
    "r" => (0, 0, angle + 15.0)
    "R" => (0, 0, angle - 15.0)
    "t" => (0, 0, snapped(angle + knob_step))
    "T" => (0, 0, snapped(angle - knob_step))
    else => return
  }

  event.prevent_default()
  step = point(F64(east), F64(south)) * (if event.shift { 5.0 } else { 1.0 })
  console.move_screen(index, screen_at(screen.middle() + step, degrees))
}

// Where the screens would go, for the choice that the officer is looking at.
pub view Preview() {
  layout = previewing.orders?.layout else return

  for index, screen in layout key index {
    if screen == console.orders.layout[index] { continue }
    (from, to) = (console.orders.layout[index], screen)
    <path class="route" d="M {from.x} {from.y} L {to.x} {to.y}"/>
    <rect
      class="ghost-screen"
      x={-half}
      y="-0.8"
      width={screen_length}
      height="1.6"
      rx="0.4"
      transform={placement(screen)}
    />
  }
}

pub view PendingMoves() {
  live moves = console.day.moves_to(console.orders.layout)

  <p class="pending">
    if console.day.is_over() {
      <span class="faint">"Work has ended for the day."</span>
    } else if @moves == 0 {
      <span class="faint">
        "Drag a screen, turn it by its knob, or press a machine to pause it."
      </span>
    } else {
      <span>"Moving {@moves.with_noun("screen", "screens")} will cost ${@moves * move_cost}."</span>
      <button class="small" on.click={console.put_screens_back()}>"Put back"</button>
    }
  </p>
}
