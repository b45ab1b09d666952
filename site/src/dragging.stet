// Moving and turning a screen with the pointer.
import browser
import ./console
import ./rules/ground { Point, district, point }
import ./rules/screens { Screen, screen_at }

// The knob turns a screen to a multiple of this many degrees.
pub const knob_step = 5.0

pub type Grip = middle | end

// `hand` is where the part that was gripped would be if it could follow the pointer anywhere.
data Drag { index: Int, grip: Grip, pointer: Int, before: Screen, hand: Point }

var drag: Drag? = none

pub live is_active = @drag is not none

pub fn is_holding(index: Int) -> Bool { @drag?.index == index }

pub fn grab(index: Int, grip: Grip, event: PointerEvent) {
  if event.button != 0 or @drag is not none { return }
  before = console.orders.layout[index]
  wall = before.wall()
  hand = if grip == :middle { before.middle() } else { wall.start + wall.span }
  @drag = Drag { index, grip, pointer: event.id, before, hand }
  console.move_screen(index, before)
}

// A finger on the map scrolls the page, unless it has just taken hold of a screen. The touch-action
// style couldn't tell, since a near miss takes hold too.
pub fn hold_page_still(map: Element) {
  map.on_touchstart(touch => if @is_active { touch.prevent_default() }, passive: false)
}

// This takes the events of the whole map, whose width gives the scale.
pub fn follow(event: PointerEvent) {
  held = @drag else return
  if event.id != held.pointer { return }
  hand = held.hand + point(event.dx, event.dy) * (district.width() / event.width)
  @drag = Drag { ..held, hand }
  console.move_screen(held.index, match held.grip {
    :middle => screen_at(hand, F64(held.before.turn))
    :end => screen_at(held.before.middle(), snapped((hand - held.before.middle()).degrees()))
  })
}

pub fn snapped(degrees: F64) -> F64 { (degrees / knob_step).round() * knob_step }

pub fn drop(event: PointerEvent) {
  if @drag?.pointer == event.id { @drag = none }
}

pub fn cancel() {
  held = @drag else return
  @drag = none
  console.move_screen(held.index, held.before)
}

// A button that's let go in another window is never reported.
task cancel_on_leaving {
  loop {
    await Window.wait_for(["blur"])
    cancel()
  }
}
