import ../reference { set_of }
import ./machines { no_machines }
import ./screens { Screen, first_layout }

// These are too far off to matter.
const no_screens: Layout = [Screen { x: 900, y: 900, turn: 0 }; 3]

fn distances(loop_points: [Point], from: Point) -> List<F64> {
  loop_points.map(it => (it - from).length())
}

// Breaker 1 is at (70, 38). Its 107 dB for 55% of the time gives 70 dB at 20.9 meters.
test "one machine's contour is a circle of the right size" {
  loops = NoiseMap(Estimate(), 0, set_of([:breaker_1]), no_screens).contours(70.0)
  expect loops.size == 1
  expect distances(loops[0], point(70, 38)).all(radius => radius.is_near(20.9, 0.1))
}

test "a screen pulls the contour in behind it" {
  loops = NoiseMap(Estimate(), 0, set_of([:breaker_1]), first_layout).contours(70.0)
  behind = loops.flat_map(points => points.filter(it => it.x == 70.0 and it.y < 38.0))
  expect behind.size == 1 and behind[0].y.is_near(38.0 - 7.8, 0.3)
}

test "two machines have a loud contour each, and share a quiet one that closes off the map" {
  map = NoiseMap(Estimate(), 0, set_of([:breaker_1, :drill_1]), no_screens)
  expect map.contours(80.0).size == 2 and map.contours(55.0).size == 1
}

test "a machine that's paused or isn't due has no contour" {
  expect NoiseMap(Estimate(), 0, no_machines, no_screens).contours(60.0).is_empty()
  expect NoiseMap(Estimate(), 0, set_of([:breaker_3]), no_screens).contours(60.0).is_empty()
}
