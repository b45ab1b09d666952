// Makes a double click or tap on "Apply" act once. The first press changes the list, so the second
// could apply a choice that the officer has never seen. It takes two things to stop that.
import ../rules/ground { Point, point }

// Stet drops the rest of a double click only if another control has taken the first one's place. So
// this is part of each row's key, and a press replaces every row.
pub var presses = 0

// Stet allows half a second for a double tap, and a slow phone may spend that on the search. So the
// place that was tapped is also covered for a moment, from when the new list is drawn.
var covered: Point? = none

pub fn ignore_second_press(first: PointerEvent) {
  @presses += 1
  if first.touch { cover(point(first.client_x, first.client_y)) }
}

action cover(place: Point) {
  restart if running

  @covered = place
  _ = await Window.next_frame()
  await sleep(550ms)
  @covered = none
}

pub view Cover() {
  if @covered is some(it) {
    <div class="cover" style.left="{it.x}px" style.top="{it.y}px"></div>
  }
}
