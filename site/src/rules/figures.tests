import ./ground { Neighbor }

// A u32 of energy is up to a few decibels on either side of a day's allowance.
test "an average is shown as over its limit exactly when it is" (
  neighbor: Neighbor,
  difference: u32,
) {
  limit = neighbor.limit_energy()
  over = average_shown(limit * 600 + difference + 1, 600, limit)
  within = average_shown(limit * 600 - difference, 600, limit)
  expect over > neighbor.limit + 0.099 and within <= neighbor.limit
  expect over.is_near(10.0 * (F64(limit * 600 + difference + 1) / 600.0).log10(), 0.1001)
  expect within.is_near(10.0 * (F64(limit * 600 - difference) / 600.0).log10(), 0.0501)
}
