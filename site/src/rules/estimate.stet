// Works out how loud each machine really is, from four meters that hear them all at once.
//
// This is an extended Kalman filter. Its unknowns are the decibels by which each machine differs
// from its plate, and by which each street differs from an ordinary day. It can tell them apart
// because machines start, stop and move, and so each leaves its own pattern in the readings.
import math
import ./ground { Neighbor, neighbor_count }
import ./ledger { Mix }
import ./machines { Machine, PerMachine, machine_count, per_machine }
import ./schedule
import ./screens { Wall }
import ./sound { Energy }
import ./traffic

// The machines come first, and then the streets.
const unknown_count = machine_count + neighbor_count

// These are standard deviations, in decibels.
const first_doubt = 2.5
const drift_per_minute = 0.02
const meter_error = 0.5
const street_jitter = 2.0

// A reading that's more standard deviations than this from the estimate is probably a siren.
const surprise_limit = 2.5

pub type Estimate { offsets: List<F64>, covariance: List<List<F64>> }

pub fn Estimate.new() -> Estimate {
  var covariance = List.filled(unknown_count, List.filled(unknown_count, 0.0))
  for i in 0..unknown_count { covariance[i][i] = first_doubt * first_doubt }
  Estimate { offsets: List.filled(unknown_count, 0.0), covariance }
}

// A machine's sound power, in decibels.
pub fn Estimate.power(self, machine: Machine) -> F64 { machine.kind.rated + @offsets[Int(machine)] }

// The standard deviation of `power`.
pub fn Estimate.doubt(self, machine: Machine) -> F64 {
  @covariance[Int(machine)][Int(machine)].sqrt()
}

pub fn Estimate.street_offset(self, neighbor: Neighbor) -> F64 {
  @offsets[machine_count + Int(neighbor)]
}

// What a neighbor's meter should have heard in one minute.
pub fn Estimate.expected(
  self,
  neighbor: Neighbor,
  minute: Int,
  duties: PerMachine<F64>,
  walls: [Wall],
) -> Mix {
  machines = per_machine(machine => {
    reach = screens.reach(schedule.place(machine, minute), neighbor.meter, walls)
    sound.rounded(sound.ratio(@power(machine)) * duties[Int(machine)] * reach)
  })

  street = traffic.usual_energy(neighbor, minute) * sound.ratio(@street_offset(neighbor))
  Mix { machines, street: sound.rounded(street) }
}

// Each minute makes old readings count for a little less.
pub fn Estimate.age(edit self) {
  for i in 0..unknown_count { @covariance[i][i] += drift_per_minute * drift_per_minute }
}

// Corrects the estimate by one reading. A gap has no energy to pass here, so it teaches nothing.
pub fn Estimate.learn(edit self, neighbor: Neighbor, expected: Mix, heard: Energy) {
  total = F64(max(expected.total(), 1))

  // Making one source a decibel louder raises the reading by that source's part of the energy.
  street_part = F64(expected.street) / total
  parts = expected.machines.map(energy => F64(energy) / total)
    + Neighbor.all.map(other => if other == neighbor { street_part } else { 0.0 })
  pull = @covariance.map(row => math.dot(row, parts))

  surprise = sound.level(F64(heard)) - sound.level(total)
  usual = math.dot(parts, pull) + meter_error.powi(2) + (street_part * street_jitter).powi(2)

  // The less believable a reading is, the less it counts.
  excess = surprise.abs() / (surprise_limit * usual.sqrt())
  variance = usual * max(excess, 1.0).powi(4)
  for i in 0..unknown_count {
    @offsets[i] += pull[i] * surprise / variance
    for j in 0..unknown_count { @covariance[i][j] -= pull[i] * pull[j] / variance }
  }
}

// The mix by which a reading is divided. If it's far above what was expected, the excess goes to
// the street, so that no machine is blamed for a siren.
pub fn explain(expected: Mix, heard: Energy) -> Mix {
  claim result.machines == expected.machines

  unexplained = heard - expected.machines.sum() * 5 / 4
  Mix { ..expected, street: max(expected.street, unexplained) }
}
