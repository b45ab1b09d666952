expect energy_at(0.0) == 1
expect energy_at(70.0) == 10_000_000
expect energy_at(200.0) == max_energy
expect level(0.0) == 0.0

test "two sources of 70 dB make 73 dB, and ten make 80 dB" {
  expect average_level(2 * energy_at(70.0), 1).to_fixed(1) == "73.0"
  expect average_level(10 * energy_at(70.0), 1).to_fixed(1) == "80.0"
}

test "one minute at 90 dB and nine at 50 dB average 80 dB, and not 54" {
  expect average_level(energy_at(90.0) + 9 * energy_at(50.0), 10).to_fixed(1) == "80.0"
}

test "a level survives being turned into energy and back" {
  decibels = F64(each(30..=130))
  expect level(F64(energy_at(decibels))).is_near(decibels, 0.01)
}
