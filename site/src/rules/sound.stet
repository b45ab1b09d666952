// Decibels are logarithms, so they can't be added or averaged. Everything that the console adds up
// is sound energy, and it's turned into decibels only to be shown.

// This is 130 dB, the top of a meter's range.
pub const max_energy = 10_000_000_000_000

// The sound energy of one minute. A minute at 0 dB is 1, and each 10 dB is ten times as much.
// It's a whole number, so that sums of it are exact.
pub type Energy = Int where 0 <= it <= max_energy

// How many times as much energy a sound has when it's this many decibels louder.
pub fn ratio(decibels: F64) -> F64 { F64(10).pow(decibels / 10.0) }

pub fn rounded(energy: F64) -> Energy { energy.round().to_int_clamped(0, max_energy) }

pub fn energy_at(decibels: F64) -> Energy { rounded(ratio(decibels)) }

// Silence has no logarithm, so anything below the threshold of hearing is 0 dB.
pub fn level(energy: F64) -> F64 { 10.0 * max(energy, 1.0).log10() }

// The steady level that would give this much energy in this many minutes, which is known as Leq.
pub fn average_level(total: Int, minutes: Int) -> F64 {
  require minutes > 0

  level(F64(total) / F64(minutes))
}
