// One neighbor's noise account: what each minute has cost, and who is to blame for it.
import ./clock { period }
import ./machines { Machine, PerMachine, machine_count }
import ./sound { Energy }

// What a meter reports for one minute.
pub type Reading = heard(Energy) | unknown

// What the console thinks each source contributed to one minute.
pub data Mix { machines: PerMachine<Energy>, street: Energy }

pub fn Mix.total(self) -> Int { @machines.sum() + @street }

// One minute of the account. Whatever part of a reading isn't blamed on a machine is the street's.
pub type Entry {
  pub readonly reading: Reading,
  pub readonly charge: Energy,
  pub readonly blame: PerMachine<Energy>,
}
  claim match @reading {
    :heard(energy) => @charge == energy and @blame.sum() <= energy
    :unknown => @blame.sum() == 0
  }

pub type Ledger {
  pub readonly limit: Energy,
  pub readonly entries: List<Entry>,
  pub readonly used: Int,
}
  // What has been used is a sum of energy.
  claim @used == @entries.sum(entry => entry.charge)
  // A minute that nobody measured never saves any allowance.
  claim every entry in @entries { entry.reading != :unknown or entry.charge >= @limit }

// `limit` is the energy that the average minute may have.
pub fn Ledger.new(limit: Energy) -> Ledger {
  claim result.limit == limit and result.entries.is_empty()

  Ledger { limit, entries: [], used: 0 }
}

// All the energy that the period may have.
pub fn Ledger.allowance(self) -> Int { @limit * period }

// These two state the rules for the claims, apart from the code that follows them.
pub spec fn gap_charge(ledger: Ledger, estimate: Mix) -> Int {
  minutes = ledger.entries.size
  average = if minutes == 0 { 0 } else { (ledger.used + minutes - 1) / minutes }
  estimated = min(estimate.machines.sum() + estimate.street, sound.max_energy)
  max(ledger.limit, max(average, estimated))
}

// A machine's part of a reading is in proportion to its part of the estimate, rounded down.
pub spec fn part_of(energy: Energy, estimate: Mix, machine: Int) -> Int {
  whole = estimate.machines.sum() + estimate.street
  if whole == 0 { 0 } else { energy * estimate.machines[machine] / whole }
}

// Adds a minute. A gap in the record stays unknown, and is charged as the loudest of the
// limit, the average so far and the console's own estimate.
pub fn Ledger.record(edit self, reading: Reading, estimate: Mix) {
  spec minutes = old @entries.size
  claim @limit == old @limit
  claim @entries.size == minutes + 1 and @entries[..minutes] == old @entries
  claim @entries[minutes].reading == reading
  claim if reading == :unknown { @entries[minutes].charge == gap_charge(old self, estimate) }

  claim if reading is :heard(energy) {
    every i in 0..machine_count { @entries[minutes].blame[i] == part_of(energy, estimate, i) }
  }

  // The harm: a broken meter never makes the neighbor's average look better.
  claim if reading == :unknown { @used * minutes >= (old @used) * (minutes + 1) }

  entry = match reading {
    :heard(energy) => Entry { reading, charge: energy, blame: split(energy, estimate) }
    :unknown => Entry { reading, charge: @stand_in(estimate), blame: [0; machine_count] }
  }

  @used += entry.charge
  @entries.push(entry)
}

fn Ledger.stand_in(self, estimate: Mix) -> Energy {
  average = if @entries.is_empty() { 0 } else { @used.ceil_div(@entries.size) }
  max(max(@limit, average), min(estimate.total(), sound.max_energy))
}

// Divides a reading in the estimate's proportions, and returns the machines' parts.
fn split(energy: Energy, estimate: Mix) -> PerMachine<Energy> {
  claim result.sum() <= energy
  claim every i in 0..machine_count { result[i] == part_of(energy, estimate, i) }

  // The harm: a machine that was silent gets no blame.
  claim every i in 0..machine_count { estimate.machines[i] > 0 or result[i] == 0 }

  var parts: PerMachine<Energy> = [0; machine_count]
  total = estimate.total()
  if total == 0 { return parts }
  for i in 0..machine_count {
    invariant parts[..i].sum() * total <= energy * estimate.machines[..i].sum()

    parts[i] = Int(i128(energy) * estimate.machines[i] / total)
  }

  parts
}

// Who has used the allowance so far.
pub data Shares {
  machines: PerMachine<Int> = [0; machine_count],
  street: Int = 0,
  unknown: Int = 0,
}

pub fn Shares.total(self) -> Int { @machines.sum() + @street + @unknown }

pub fn Shares.of(self, machine: Machine) -> Int { @machines[Int(machine)] }

pub spec fn street_part(entry: Entry) -> Int {
  match entry.reading {
    :heard(energy) => energy - entry.blame.sum()
    :unknown => 0
  }
}

pub spec fn unknown_part(entry: Entry) -> Int {
  if entry.reading == :unknown { entry.charge } else { 0 }
}

pub fn Shares.add(edit self, entry: Entry) {
  claim @machines.sum() + @street + @unknown
    == old @machines.sum() + old @street + old @unknown + entry.charge
  claim every i in 0..machine_count { @machines[i] == old @machines[i] + entry.blame[i] }
  claim @street == old @street + street_part(entry)
  claim @unknown == old @unknown + unknown_part(entry)

  // The harm: neither a machine nor the street is blamed for a minute that nobody measured.
  claim if entry.reading == :unknown { @machines == old @machines and @street == old @street }

  for i in 0..machine_count { @machines[i] += entry.blame[i] }
  match entry.reading {
    :heard(energy) => @street += energy - entry.blame.sum()
    :unknown => @unknown += entry.charge
  }
}

pub fn Ledger.shares(self) -> Shares {
  claim result.machines.sum() + result.street + result.unknown == @used
  claim every machine: Machine {
    result.of(machine) == @entries.sum(entry => entry.blame[Int(machine)])
  }

  claim result.street == @entries.sum(street_part)
  claim result.unknown == @entries.sum(unknown_part)

  // The harm: no share is negative, and the unknown one has at least the limit for each minute.
  claim result.street >= 0 and every share in result.machines { share >= 0 }
  claim result.unknown >= @limit * @entries.count(entry => entry.reading == :unknown)

  var shares = Shares {}
  for minute, entry in @entries {
    invariant shares.machines.sum() + shares.street + shares.unknown
      == @entries[..minute].sum(done => done.charge)

    shares.add(entry)
  }

  shares
}

pub fn Ledger.latest(self) -> Reading {
  // The harm: a meter that's out, or hasn't started, is never shown with an old or made-up reading.
  claim if result is :heard(_) { @entries.size > 0 }
  claim if @entries.size > 0 { result == @entries[@entries.size - 1].reading }

  @entries.last()?.reading else :unknown
}

pub fn Ledger.unknown_minutes(self) -> Int { @entries.count(entry => entry.reading == :unknown) }

pub spec fn covers(runs: [(Int, Int)], minute: Int) -> Bool {
  any run in runs { run.0 <= minute < run.1 }
}

// Each run of unknown minutes, as its first minute and the one after its last.
pub fn Ledger.gaps(self) -> List<(Int, Int)> {
  claim every minute, entry in @entries { (entry.reading == :unknown) == covers(result, minute) }

  // The runs are in order, and there's a minute that was heard between each and the next.
  claim every gap in result { 0 <= gap.0 < gap.1 <= @entries.size }
  claim every i in 1..result.size { result[i - 1].1 < result[i].0 }

  var gaps = List<(Int, Int)>()
  for minute, entry in @entries {
    if entry.reading != :unknown { continue }
    if gaps.last() is some((from, until)) and until == minute {
      gaps[gaps.size - 1] = (from, minute + 1)
    } else {
      gaps.push((minute, minute + 1))
    }
  }

  gaps
}
