// Street traffic on an ordinary day, as the site's noise survey found it.
import ./clock { Minute, at, period }
import ./ground { Neighbor }
import ./sound

// How many times the usual traffic there is. It swells in both rush hours, and for the school run.
pub fn busyness(minute: Int) -> F64 {
  1.0
    + swell(minute, at(8, minutes: 20), 40)
    + 0.5 * swell(minute, at(15), 20)
    + swell(minute, at(17, minutes: 30), 45)
}

fn swell(minute: Int, peak: Minute, width: F64) -> F64 {
  (-(F64(minute - peak) / width).powi(2)).exp()
}

pub fn usual_energy(neighbor: Neighbor, minute: Int) -> F64 {
  sound.ratio(neighbor.usual_street) * busyness(minute)
}

pub fn usual_energy_left(neighbor: Neighbor, now: Minute) -> F64 {
  sound.ratio(neighbor.usual_street) * busyness_left[now]
}

const busyness_left: List<F64> = sum_backward()

fn sum_backward() -> List<F64> {
  var sums = List.filled(period + 1, 0.0)
  for minute in reverse 0..period { sums[minute] = sums[minute + 1] + busyness(minute) }
  sums
}

expect busyness(at(12)).is_near(1.0, 0.001) and busyness(at(17, minutes: 30)).is_near(2.0, 0.001)
expect usual_energy_left(:mill, period) == 0.0
expect usual_energy_left(:mill, period - 1) == usual_energy(:mill, period - 1)
