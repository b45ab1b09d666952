// The simulated site. It knows how loud each machine really is, and tells the console only what a
// real site would: how long each machine ran, and what each meter heard.
import random
import ./clock { Minute, at }
import ./ground { Neighbor, neighbor_count }
import ./ledger { Reading }
import ./machines { Machine, MachineSet, PerMachine, per_machine }
import ./schedule
import ./screens { Wall }
import ./sound
import ./traffic

data Outage { neighbor: Neighbor, from: Int, until: Int }

// The offsets are decibels above each machine's plate, and above an ordinary day's traffic.
pub type World {
  pub readonly seed: Int,
  machine_offsets: PerMachine<F64>,
  street_offsets: List<F64>,
  outages: List<Outage>,
}

// One minute's news. `duties` has the part of the minute for which each machine made noise, and
// `readings` has one for each neighbor.
pub data Observation { duties: PerMachine<F64>, readings: List<Reading> }

pub fn World.new(seed: Int) -> World {
  var rng = random.new(seed)
  var machine_offsets = per_machine(_ => 3.0 * rng.float() - 1.5)

  // Each day, one breaker or drill is worn, and much louder than its plate says.
  machine_offsets[rng.below(6)] = 3.0 + 1.5 * rng.float()
  street_offsets = Neighbor.all.map(_ => 2.0 * rng.float() - 1.0)
  outages = [at(8, minutes: 45), at(11), at(14)].map(earliest => {
    from = earliest + rng.below(45)
    Outage {
      neighbor: Neighbor.all[rng.below(neighbor_count)],
      from,
      until: from + 15 + rng.below(15),
    }
  })

  World { seed, machine_offsets, street_offsets, outages }
}

// This is for the simulation, and for the report once the day is over.
pub fn World.true_power(self, machine: Machine) -> F64 {
  machine.kind.rated + @machine_offsets[Int(machine)]
}

// Each minute draws the same random numbers whatever the officer does, so that two tries at a day
// differ only by the choices made.
pub fn World.observe(self, minute: Minute, running: MachineSet, walls: [Wall]) -> Observation {
  // A meter that's out reports nothing, and one that works reports something.
  claim result.readings.size == neighbor_count
  claim every i, reading in result.readings {
    (reading == :unknown) == @is_out(Neighbor.all[i], minute)
  }

  // A machine makes noise just when it's due and isn't paused.
  claim every machine: Machine {
    (result.duties[Int(machine)] != 0.0)
      == (running.has(machine) and schedule.is_due(machine, minute))
  }

  var rng = random.new(i128(@seed) * 1000 + minute + 1_000_000)
  duties = per_machine(machine => {
    duty = (machine.kind.duty + 0.45 * (rng.float() - rng.float())).clamp(0.1, 1.0)
    if running.has(machine) and schedule.is_due(machine, minute) { duty } else { 0.0 }
  })

  // Now and then a siren or a bus goes by, and every meter hears it.
  passerby = if rng.chance(0.02) { 6.0 + 6.0 * rng.float() } else { 0.0 }
  readings = Neighbor.all.map(neighbor => {
    gust = @street_offsets[Int(neighbor)] + passerby + 1.5 * rng.normal()
    street = traffic.usual_energy(neighbor, minute) * sound.ratio(gust)
    energy =
      (@from_site(neighbor, minute, duties, walls) + street) * sound.ratio(0.4 * rng.normal())
    if @is_out(neighbor, minute) { Reading.unknown } else { Reading.heard(sound.rounded(energy)) }
  })

  Observation { duties, readings }
}

fn World.from_site(
  self,
  neighbor: Neighbor,
  minute: Int,
  duties: PerMachine<F64>,
  walls: [Wall],
) -> F64 {
  var energy = 0.0
  for machine in Machine.all {
    reach = screens.reach(schedule.place(machine, minute), neighbor.meter, walls)
    energy += sound.ratio(@true_power(machine)) * duties[Int(machine)] * reach
  }

  energy
}

// This is for the simulation, and for the claims that no gap goes unmarked.
pub fn World.is_out(self, neighbor: Neighbor, minute: Int) -> Bool {
  @outages.any(it => it.neighbor == neighbor and it.from <= minute < it.until)
}
