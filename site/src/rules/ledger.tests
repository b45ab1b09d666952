const silence = Mix { machines: [0; 8], street: 0 }

fn ledger_of(readings: [Reading]) -> Ledger {
  var ledger = Ledger(100)
  for reading in readings { ledger.record(reading, silence) }
  ledger
}

test "a reading is split in the estimate's proportions" {
  var ledger = Ledger(100)
  ledger.record(:heard(1000), Mix { machines: [60, 0, 0, 30, 0, 0, 0, 0], street: 10 })
  ledger.record(:heard(50), Mix { machines: [0, 0, 0, 80, 0, 0, 0, 0], street: 20 })
  expect ledger.used == 1050
  expect ledger.shares() == Shares { machines: [600, 0, 0, 340, 0, 0, 0, 0], street: 110 }
}

test "a sound that no machine explains is the street's" {
  expect ledger_of([:heard(70)]).shares() == Shares { street: 70 }
}

test "a gap in a quiet day is charged at the limit" {
  expect ledger_of([:unknown]).used == 100
  expect ledger_of([:heard(10), :unknown]).shares() == Shares { street: 10, unknown: 100 }
}

test "a gap in a loud day is charged at the average so far, rounded up" {
  expect ledger_of([:heard(300), :heard(201), :unknown]).shares().unknown == 251
}

test "a gap while loud machines run is charged at the estimate, and blamed on none of them" {
  var ledger = ledger_of([:heard(300)])
  ledger.record(:unknown, Mix { machines: [400, 50, 0, 0, 0, 0, 0, 0], street: 5 })
  expect ledger.shares() == Shares { street: 300, unknown: 455 }
}

test "gaps are listed as runs, and a silent minute isn't one" {
  ledger = ledger_of([:unknown, :heard(0), :unknown, :unknown, :heard(5), :unknown])
  expect ledger.gaps() == [(0, 1), (2, 4), (5, 6)]
  expect ledger.unknown_minutes() == 4
  expect ledger_of([]).gaps().is_empty()
}

test "a gap is never charged above the top of a meter's range" {
  var ledger = Ledger(100)
  ledger.record(:unknown, Mix { machines: [sound.max_energy; 8], street: sound.max_energy })
  expect ledger.shares() == Shares { unknown: sound.max_energy }
}

test "the shares add up to what was used" (minutes: List<(Reading, Mix)>) {
  var ledger = Ledger(100)
  for (reading, estimate) in minutes { ledger.record(reading, estimate) }
  expect ledger.shares().total() == ledger.used
}
