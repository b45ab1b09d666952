// The site's eight machines, and sets of them.
import json { Json }

// `rated` is the sound power in decibels that the maker's plate gives, which may be wrong. `duty`
// is the part of a working minute for which the machine usually makes noise.
pub table Kind | rated: F64 | duty: F64 {
  breaker      | 107.0      | 0.55
  drill        | 102.0      | 0.7
  truck        | 98.0       | 0.85
}

// `earnings` is the production of one working minute, in dollars.
pub table Machine | tag: Literal | label: Str  | kind: Kind | earnings: Int {
  breaker_1       | "B1"         | "Breaker 1" | :breaker   | 9
  breaker_2       | "B2"         | "Breaker 2" | :breaker   | 7
  breaker_3       | "B3"         | "Breaker 3" | :breaker   | 5
  drill_1         | "D1"         | "Drill 1"   | :drill     | 8
  drill_2         | "D2"         | "Drill 2"   | :drill     | 6
  drill_3         | "D3"         | "Drill 3"   | :drill     | 4
  truck_1         | "T1"         | "Truck 1"   | :truck     | 3
  truck_2         | "T2"         | "Truck 2"   | :truck     | 2
}

pub const machine_count = 8

// One value for each machine, which is found by `Int(machine)`.
pub type PerMachine<T> = [T; machine_count]

pub fn per_machine<T: Copy + Owned>(value_of: fn(Machine) -> T) -> PerMachine<T> {
  var values = [value_of(:breaker_1); machine_count]
  for machine in Machine.all[1..] { values[Int(machine)] = value_of(machine) }
  values
}

// Each machine has one bit, so counting through a byte visits every set.
pub data MachineSet { bits: u8 }
pub MachineSet is Json

pub const all_machines = MachineSet { bits: 255 }
pub const no_machines = MachineSet { bits: 0 }

fn bit(machine: Machine) -> u8 { u8(1) << Int(machine) }

pub fn MachineSet.has(self, machine: Machine) -> Bool { (@bits & bit(machine)) != 0 }

pub fn MachineSet.toggled(self, machine: Machine) -> MachineSet {
  claim every other: Machine { result.has(other) == (@has(other) != (other == machine)) }

  MachineSet { bits: @bits ^ bit(machine) }
}

pub fn MachineSet.has_all(self, others: MachineSet) -> Bool {
  claim result == every machine: Machine { @has(machine) or not others.has(machine) }

  (@bits & others.bits) == others.bits
}

// The claims about plans call `has` too, so here's what they take for granted of it.
pub proof fn sets_are_their_members(a: MachineSet, b: MachineSet) {
  claim every machine: Machine { all_machines.has(machine) and not no_machines.has(machine) }
  claim (a == b) == every machine: Machine { a.has(machine) == b.has(machine) }
}

expect Machine.all.size == machine_count
expect Machine.all.all(machine => all_machines.has(machine) and not no_machines.has(machine))
expect per_machine(machine => machine.earnings) == [9, 7, 5, 8, 6, 4, 3, 2]
