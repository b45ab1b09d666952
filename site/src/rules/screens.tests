// The level at a listener, from a source of 100 dB at the origin.
fn heard_at(x: F64, y: F64, screens: [Screen]) -> Text {
  walls = screens.map(screen => screen.wall())
  sound.level(sound.ratio(100.0) * reach(point(0, 0), point(x, y), walls)).to_fixed(1)
}

fn across(x: Int, y: Int = 0) -> Screen { Screen { x, y, turn: 90 } }

test "sound falls by 6 dB each time the distance doubles" {
  expect heard_at(10, 0, []) == "72.0"
  expect heard_at(0, 20, []) == "66.0"
  expect heard_at(0, 0, []) == "92.0"
}

test "a screen does more the closer it is to the machine" {
  expect heard_at(40, 0, []) == "60.0"
  expect heard_at(40, 0, [across(5)]) == "51.4"
  expect heard_at(40, 0, [across(30)]) == "56.3"
}

test "a screen does nothing beside the path, along it, or beyond either end" {
  screen = each(across(5, y: 8), Screen { x: 20, y: 0, turn: 0 }, across(-5), across(45))
  expect heard_at(40, 0, [screen]) == "60.0"
}

test "a path that grazes the end of a screen loses half as much" {
  expect heard_at(40, 0, [across(5, y: 6)]) == "55.7"
}

test "a second screen on the same path adds nothing" {
  expect heard_at(40, 0, [across(30), across(5)]) == "51.4"
}

test "a screen takes off up to 10 dB, and never adds any" (x: i8, y: i8, turn: u8, at: (i8, i8)) {
  wall = Screen { x: x / 8, y: y / 8, turn }.wall()
  (source, listener) = (point(0, 0), point(F64(at.0), F64(at.1)))
  (open, screened) = (reach(source, listener, []), reach(source, listener, [wall]))
  expect open / 10.0 <= screened <= open
}

test "a screen stays inside the site wherever it's dropped" (x: i16, y: i16, degrees: i16) {
  screen = screen_at(point(F64(x), F64(y)), F64(degrees))

  // A saved day is kept only if this holds for its screens.
  expect screen_at(screen.middle(), F64(screen.turn)) == screen
  wall = screen.wall()
  for end in [wall.start, wall.start + wall.span] {
    expect building_site.left < end.x < building_site.right
    expect building_site.top < end.y < building_site.bottom
  }
}

expect screen_at(point(80.4, 50.6), -45.0) == Screen { x: 80, y: 51, turn: 135 }
expect letter(2) == "C"
