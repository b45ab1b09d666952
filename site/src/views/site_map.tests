import random
import test_tabs { BrowserTab, css, open_tab }
import ../page_helpers { map_picture, open_diary, open_phone, place_of, plan_of, point_on_map }
import ../rules/day { first_orders }
import ../rules/diary { Change, Diary }
import ../rules/ground { Point, point }
import ../rules/machines { MachineSet }
import ../rules/pauses
import ../rules/schedule
import ../rules/screens { screen_at }

with test_tabs

fn touch(tab: BrowserTab, x: F64, y: F64) { tab.finger_down(map_picture, x, y) }

fn swipe(tab: BrowserTab, from: (F64, F64), to: (F64, F64)) {
  touch(tab, from.0, from.1)
  tab.finger_move(map_picture, to.0, to.1)
  tab.finger_up()
}

fn press_and_let_go(tab: BrowserTab, down: (F64, F64), up: (F64, F64)) {
  point_on_map(tab, down.0, down.1)
  tab.pointer_down()
  point_on_map(tab, up.0, up.1)
  tab.pointer_up()
}

fn places(tab: BrowserTab) -> List<Text> { ["A", "B", "C"].map(it => place_of(tab, "Screen {it}")) }

fn paused(tab: BrowserTab) -> List<Text> { tab.texts(css(".machine:has(.paused)")) }

test "a screen's letter answers a finger, though a machine stands beside it" {
  tab = open_phone(390, 844)
  touch(tab, 70, 33)
  tab.finger_up()
  expect paused(tab).is_empty() and plan_of(tab)[0] == "$0"
  swipe(tab, (70, 33), (90, 50))
  expect places(tab)[0] == "translate(90 50) rotate(0)" and plan_of(tab)[0] == "$120"
}

test "a machine's label counts as the machine, for a finger or a mouse" {
  is_phone = each(true, false)
  tab = if is_phone { open_phone(390, 844) } else { open_tab("/") }
  if is_phone {
    touch(tab, 88, 75.4)
    tab.finger_up()
  } else {
    press_and_let_go(tab, (88, 72.9), (88, 72.9))
  }

  expect paused(tab) == ["T2"] and plan_of(tab)[0] == "$900"
  expect tab.texts(css(".has-booking")) == ["09:30–18:00"]
}

test "of two screens side by side, a finger moves or turns the one that it's on" {
  (from, to, b, c) = each(
    ((43.0, 76.0), (88.0, 56.0), "translate(88 56) rotate(90)", "translate(47 76) rotate(90)"),
    ((43.0, 83.0), (50.0, 83.0), "translate(44 76) rotate(45)", "translate(47 76) rotate(90)"),
    ((47.0, 76.0), (88.0, 56.0), "translate(43 76) rotate(90)", "translate(88 56) rotate(90)"),
    ((47.0, 83.0), (54.0, 83.0), "translate(43 76) rotate(90)", "translate(47 76) rotate(45)"),
  )
  tab = open_phone(390, 844)
  swipe(tab, from, to)
  expect places(tab)[1..] == [b, c]
}

test "pressing a building looks at that neighbor, and gives no order" {
  is_phone = each(true, false)
  tab = if is_phone { open_phone(390, 844) } else { open_tab("/") }
  if is_phone {
    touch(tab, 162, 40)
    tab.finger_up()
  } else {
    press_and_let_go(tab, (162, 40), (162, 40))
  }

  expect tab.texts(css(".machines h2, .charts h2")) == [
    "Who has used Linnet School's allowance",
    "Where Linnet School's allowance is going",
    "What Linnet School's meter heard",
  ]

  expect plan_of(tab)[0] == "$0"
}

test "a machine is paused only by the main button, pressed and let go on that machine" {
  tab = open_tab("/")

  // Drill 1 is pressed, and the button is let go over empty ground, and then over Breaker 1.
  press_and_let_go(tab, (106, 36), (125, 55))
  press_and_let_go(tab, (106, 36), (70, 38))
  tab.right_click("Pause Drill 1")
  expect paused(tab).is_empty()
  press_and_let_go(tab, (106, 36), (106, 36))
  expect paused(tab) == ["D1"] and plan_of(tab)[0] == "$4,000"
}

// A plain model of what's drawn, in meters. Each `answer` is what pressing the shape should do.
// Its edge is somewhere between `inner` and `outer`, which are half a rectangle's sides.
data Shape { answer: Text, middle: Point, degrees: F64 = 0.0, inner: Point, outer: Point }

fn turned(it: Point, degrees: F64) -> Point {
  (sin, cos) = (degrees.to_radians().sin(), degrees.to_radians().cos())
  point(it.x * cos - it.y * sin, it.x * sin + it.y * cos)
}

fn Shape.gap(self, from: Point, half: Point) -> F64 {
  offset = turned(from - @middle, -@degrees)
  point(max(offset.x.abs() - half.x, 0.0), max(offset.y.abs() - half.y, 0.0)).length()
}

fn disk(answer: Str, middle: Point, radius: F64) -> Shape {
  Shape { answer, middle, inner: point(0.65, 0.65) * radius, outer: point(1.15, 1.15) * radius }
}

fn numbers_in(text: Text?) -> List<F64> {
  var plain = text else panic("it isn't there")
  for mark in ["(", ")", "px", ";"] { plain = plain.replace(mark, " ") }
  plain.words().list().filter_map(it => it.to_float())
}

// From the bottom up. A phone draws the machines at a larger `scale`.
fn shapes(tab: BrowserTab, scale: F64) -> List<Shape> {
  var found = List<Shape>()
  for letter in ["A", "B", "C"] {
    [x, y, degrees] = numbers_in(tab.attribute("Screen {letter}", "transform")) else panic("lost")
    (answer, middle) = ("move {letter}", point(x, y))
    found.push(Shape { answer, middle, degrees, inner: point(6.8, 0.5), outer: point(7.1, 0.7) })
    found.push(disk(answer, middle, 1.6))
    found.push(disk("turn {letter}", middle + turned(point(7, 0), degrees), 1.2))
  }

  for machine in Machine.all {
    marker = ".machine.tone-{machine.name}"
    [x, y] = numbers_in(tab.attribute(css(marker), "style")) else panic("lost")
    degrees = numbers_in(tab.attribute(css("{marker} .body"), "transform"))[0]
    has_finished = tab.attribute(css(marker), "aria-disabled") == "true"
    (answer, place) = (if has_finished { "nothing" } else { "press {machine.tag}" }, point(x, y))
    (middle, inner) = (place + turned(point(-1.1, 0), degrees) * scale, point(1.5, 1.1) * scale)
    found.push(Shape { answer, middle, degrees, inner, outer: point(5.4, 2.2) * scale })
    found.push(Shape {
      answer,
      middle: place + point(0, 4.9) * scale,
      inner: point(2.2, 1.2) * scale,
      outer: point(2.8, 1.7) * scale,
    })

    for (badge, east) in [("needed", -2.8), ("paused", 2.8)] {
      if tab.count(css("{marker} .{badge}")) == 0 { continue }
      found.push(disk(answer, place + point(east, -2.8) * scale, 1.8 * scale))
    }
  }

  found
}

// The top shape at a point answers. If there's none, the nearest may, unless it's far off.
fn fair_answers(drawn: [Shape], aim: Point, pixel: F64) -> List<Text> {
  var answers = List<Text>()
  for shape in reverse drawn {
    if shape.gap(aim, shape.outer) <= pixel { answers.push(shape.answer) }
    if shape.gap(aim, shape.inner) == 0.0 { return answers }
  }

  nearest = drawn.map(it => it.gap(aim, it.inner)).min() else panic("nothing is drawn")
  reach = min(nearest + 1.5 * pixel, 16.0 * pixel)
  drawn.filter(it => it.gap(aim, it.outer) <= reach).map(it => it.answer) + ["nothing"]
}

// Presses a point, says what that did, and undoes it.
fn answer_at(tab: BrowserTab, aim: Point, is_touch: Bool) -> Text {
  (before, was_paused) = (places(tab), paused(tab))
  if is_touch {
    touch(tab, aim.x, aim.y)
  } else {
    point_on_map(tab, aim.x, aim.y)
    tab.pointer_down()
  }

  var done = List<Text>()
  for letter in tab.texts(css(".screen.held")) {
    degrees = numbers_in(tab.attribute("Screen {letter}", "transform"))[2]
    to = aim + turned(point(0, 9), degrees)
    if is_touch { tab.finger_move(map_picture, to.x, to.y) } else { point_on_map(tab, to.x, to.y) }
    has_turned = numbers_in(tab.attribute("Screen {letter}", "transform"))[2] != degrees
    done.push("{if has_turned { "turn" } else { "move" }} {letter}")
    tab.press("escape")
  }

  if is_touch { tab.finger_up() } else { tab.pointer_up() }
  is_paused = paused(tab)
  for machine in Machine.all.filter(it => was_paused.has(it.tag) != is_paused.has(it.tag)) {
    done.push("press {machine.tag}")
    tab.press_in(css(".machine.tone-{machine.name}"), "enter")
  }

  expect places(tab) == before
  if done.is_empty() { "nothing" } else { done.join(" and ") }
}

test "on any crowded map, what's drawn on top answers, and a near miss goes only to the nearest" {
  set_time_limit(120s)
  (seed, width, is_touch) =
    each((1, 390, true), (2, 320, true), (3, 390, true), (4, 820, true), (5, 1440, false))
  var rng = random.new(seed)
  minute = [90, 200, 560, 380, 550][seed - 1]
  running = MachineSet { bits: u8(rng.below(256)) }
  var orders = first_orders
  orders.pauses = pauses.all_but(running, minute)

  // The screens are heaped up beside one machine.
  heap = schedule.place(Machine.all[rng.below(6)], minute)
  for edit screen in orders.layout {
    screen =
      screen_at(heap + point(rng.float() - 0.5, rng.float() - 0.5) * 14.0, rng.float() * 180.0)
  }

  needed = MachineSet { bits: u8(rng.below(256)) }
  diary = Diary { minute, changes: [Change { minute, orders }], needed }
  tab = if is_touch { open_phone(width, 900, diary: diary) } else { open_diary(diary) }
  tab.resize(width, 900)
  pixel = district.width() / tab.bounding_box(map_picture).width
  drawn = shapes(tab, if width <= 720 { 1.5 } else { 1.0 })
  for shape in drawn {
    if shape.answer.starts_with("press") and rng.below(3) > 0 { continue }
    miss = point(rng.float() - 0.5, rng.float() - 0.5) * (if rng.below(2) == 0 { 1.5 } else { 9.0 })
    aim = shape.middle + miss
    expect fair_answers(drawn, aim, pixel).has(answer_at(tab, aim, is_touch))
  }
}
