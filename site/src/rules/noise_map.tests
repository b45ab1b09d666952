import math
import ../reference { from_decibels }
import ../rule_helpers { set_of, untouched_day }
import ./machines { no_machines }
import ./screens { Screen, first_layout }

// These are too far off to matter.
const no_screens: Layout = [Screen { x: 900, y: 900, turn: 0 }; 3]

fn distances(loop_points: [Point], from: Point) -> List<F64> {
  loop_points.map(it => (it - from).length())
}

// Breaker 1 is at (70, 38). Its 107 dB for 55% of the time gives 70 dB at 20.9 meters.
test "one machine's contour is a circle of the right size" {
  loops = NoiseMap(Estimate(), 0, set_of([:breaker_1]), no_screens).contours(70.0)
  expect loops.size == 1
  expect distances(loops[0], point(70, 38)).all(radius => radius.is_near(20.9, 0.1))
}

test "a worn machine's contour follows the estimate, and not its plate" {
  estimate = untouched_day(90).estimate
  loops = NoiseMap(estimate, 90, set_of([:drill_3]), no_screens).contours(70.0)
  radius = (0.7 * from_decibels(estimate.power(:drill_3) - 70.0) / math.tau).sqrt()
  expect estimate.power(:drill_3) > 105.0 and loops.size == 1
  expect distances(loops[0], point(47, 35)).all(it => it.is_near(radius, 0.1))
}

test "a screen pulls the contour in behind it" {
  loops = NoiseMap(Estimate(), 0, set_of([:breaker_1]), first_layout).contours(70.0)
  behind = loops.flat_map(points => points.filter(it => it.x == 70.0 and it.y < 38.0))
  expect behind.size == 1 and behind[0].y.is_near(38.0 - 7.8, 0.3)
}

test "two machines have a loud contour each, and share a quiet one that closes off the map" {
  map = NoiseMap(Estimate(), 0, set_of([:breaker_1, :drill_1]), no_screens)
  expect map.contours(80.0).size == 2 and map.contours(55.0).size == 1
}

// Drill 1 is at (106, 36), and makes 102 dB for 70% of the time.
test "where two machines are heard, the map has the sum of their energy" {
  loops = NoiseMap(Estimate(), 0, set_of([:breaker_1, :drill_1]), no_screens).contours(68.0)
  expect loops.size == 1
  for here in loops[0] {
    breaker = 0.55 * from_decibels(107.0) / (here - point(70, 38)).length().powi(2)
    drill = 0.7 * from_decibels(102.0) / (here - point(106, 36)).length().powi(2)
    expect (10.0 * ((breaker + drill) / math.tau).log10()).is_near(68.0, 0.02)
  }
}

test "a machine that's paused or isn't due has no contour" {
  expect NoiseMap(Estimate(), 0, no_machines, no_screens).contours(60.0).is_empty()
  expect NoiseMap(Estimate(), 0, set_of([:breaker_3]), no_screens).contours(60.0).is_empty()
}
