// Which screen, knob or machine a finger or the mouse is on. All presses on those pieces come here,
// since a browser gives a touch to whichever control it thinks is likeliest. A building isn't one
// of them, and takes its own click in buildings.stet.
import browser
import math { tau }
import ./console
import ./dragging { Grip }
import ./rules/machines { Machine }

type Piece = machine(Machine) | screen(Int, Grip)

// Each piece has one of these attributes. Only the shapes that it draws may take pointer events.
const marker = "[data-machine], [data-screen]"

// A miss by up to this many pixels goes to the nearest piece.
const finger_reach = 12
const mouse_reach = 7

const directions = 24

// What the pointer went down on, unless it was then lifted from something else.
var pressed: Piece? = none

pub fn press(event: PointerEvent) {
  @pressed = none
  shape = shape_for(event) else return
  @pressed = piece_of(shape)
  if @pressed is some(:screen(index, grip)) {
    shape.set_pointer_capture(event.id)
    dragging.grab(index, grip, event)
  }
}

pub fn release(event: PointerEvent) {
  dragging.drop(event)
  if shape_for(event) is some(shape) and piece_of(shape) == @pressed {
    shape.closest(marker)?.focus(focus_visible: false, prevent_scroll: true)
  } else {
    @pressed = none
  }
}

pub fn click(event: PointerEvent) {
  // A screen reader's click may have no press before it.
  if event.click_count == 0 { @pressed = piece_of(target_of(event) else return) }
  if @pressed is some(:machine(machine)) { console.toggle_machine(machine) }
}

// The top shape of any piece at the very point, or else the nearest within reach.
fn shape_for(event: PointerEvent) -> Element? {
  if not event.touch and target_of(event) is some(shape) and is_of_piece(shape) { return shape }
  for radius in 0..=(if event.touch { finger_reach } else { mouse_reach }) {
    for step in 0..(if radius == 0 { 1 } else { directions }) {
      angle = tau * F64(step) / F64(directions)
      x = event.client_x + F64(radius) * angle.cos()
      y = event.client_y + F64(radius) * angle.sin()
      if document.element_from_point(x, y) is some(shape) and is_of_piece(shape) { return shape }
    }
  }

  none
}

fn target_of(event: PointerEvent) -> Element? {
  (try browser.event_of(event.handle)?.target).as<Element>()
}

fn is_of_piece(shape: Element) -> Bool { shape.closest(marker) is not none }

fn piece_of(shape: Element) -> Piece? {
  group = try shape.closest(marker)
  if group.get_attribute("data-machine") is some(name) {
    return :machine(try Machine.from_name(name))
  }

  index = try (try group.get_attribute("data-screen")).to_int()
  :screen(index, if shape.closest(".turn-grip") is none { :middle } else { :end })
}
