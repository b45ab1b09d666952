import test_tabs { BrowserTab, css, open_tab, role, wait }
import ./page_helpers { map_picture, open_diary, open_phone, place_of, plan_of, point_on_map }
import ./rules/day { first_orders }
import ./rules/diary { Change, Diary }

with test_tabs

const a_at_first = "translate(70 33) rotate(0)"

fn start_drag(tab: BrowserTab, from: (F64, F64), to: (F64, F64)) {
  point_on_map(tab, from.0, from.1)
  tab.pointer_down()
  point_on_map(tab, to.0, to.1)
}

test "a screen follows the pointer from where it was gripped, until it's let go" {
  tab = open_tab("/")
  start_drag(tab, (67, 33), (97, 43))
  tab.pointer_up()
  point_on_map(tab, 120, 70)
  expect place_of(tab, "Screen A") == "translate(100 43) rotate(0)"
  expect tab.is_visible("Moving 1 screen will cost $120.")
  tab.click("Put back")
  expect place_of(tab, "Screen A") == a_at_first and tab.count(css(".was")) == 0
}

test "the knob turns a screen about its middle" {
  tab = open_tab("/")
  start_drag(tab, (77, 33), (80, 43))
  tab.pointer_up()
  expect place_of(tab, "Screen A") == "translate(70 33) rotate(45)"
}

test "a screen stops at the fence, and comes back with the pointer" {
  tab = open_tab("/")
  start_drag(tab, (70, 33), (170, 5))
  expect place_of(tab, "Screen A") == "translate(130 27) rotate(0)"
  point_on_map(tab, 90, 40)
  expect place_of(tab, "Screen A") == "translate(90 40) rotate(0)"
}

test "Escape abandons a drag" {
  tab = open_tab("/")
  start_drag(tab, (70, 33), (100, 43))
  tab.press("escape")
  point_on_map(tab, 110, 50)
  tab.pointer_up()
  expect place_of(tab, "Screen A") == a_at_first
}

test "the shortcuts do nothing during a drag" {
  tab = open_tab("/")
  start_drag(tab, (70, 33), (90, 45))
  for key in ["a", "n"] { tab.press(key) }
  tab.pointer_up()
  expect tab.texts(role(:timer)) == ["09:30"] and tab.count(css(".machine .paused")) == 0
  expect plan_of(tab)[0] == "$120"
}

test "a second finger moves nothing while the first holds a screen" {
  tab = open_phone(390, 844)
  tab.finger_down(map_picture, 70, 33)
  tab.finger_move(map_picture, 90, 45)
  tab.finger_down(map_picture, 43, 76, finger: 2)
  tab.finger_move(map_picture, 60, 60, finger: 2)
  for finger in each([1, 2], [2, 1]) { tab.finger_up(finger: finger) }
  expect place_of(tab, "Screen A") == "translate(90 45) rotate(0)"
  expect place_of(tab, "Screen B") == "translate(43 76) rotate(90)"
  expect place_of(tab, "Screen C") == "translate(47 76) rotate(90)" and plan_of(tab)[0] == "$120"
}

test "a touch that the browser takes over leaves the screen where it was" {
  tab = open_tab("/")
  tab.finger_down(css(".panel-grip", text: "A"), 30, 10)
  tab.finger_move(css(".panel-grip", text: "A"), 90, 40)
  expect place_of(tab, "Screen A") != a_at_first
  tab.cancel_touch()
  expect place_of(tab, "Screen A") == a_at_first
}

test "the keys move and turn a screen, and stop the clock" {
  tab = open_tab("/")
  tab.click("Run clock")
  for key in ["right", "shift+down", "r", "r", "shift+r"] { tab.press_in("Screen A", key) }
  expect place_of(tab, "Screen A") == "translate(71 38) rotate(15)"
  for key in ["shift+left", "up", "ctrl+left"] { tab.press_in("Screen A", key) }
  expect place_of(tab, "Screen A") == "translate(66 37) rotate(15)"
  wait(1s)
  expect tab.is_visible("Run clock") and tab.is_visible("09:30")
}

test "a key turns a screen as finely as its knob does" {
  tab = open_tab("/")
  tab.press_in("Screen A", "t")
  expect place_of(tab, "Screen A") == "translate(70 33) rotate(5)"
  for _ in 0..2 { tab.press_in("Screen A", "shift+t") }
  expect place_of(tab, "Screen A") == "translate(70 33) rotate(175)"
}

test "the keys reach every angle that the knob does, from wherever a choice left the screen" {
  set_time_limit(120s)
  (start, key) = each((0, "t"), (37, "t"), (37, "shift+t"))
  var orders = first_orders
  orders.layout[0] = Screen { x: 90, y: 50, turn: start }
  tab = open_diary(Diary { changes: [Change { minute: 90, orders }] })
  var places = Set<Text>()
  for _ in 0..36 {
    tab.press_in("Screen A", key)
    places.add(place_of(tab, "Screen A"))
  }

  for degrees in 0..180 {
    expect places.has("translate(90 50) rotate({(snapped(F64(degrees)) % 180.0).to_fixed(0)})")
  }
}
