import ../rule_helpers { set_of }
import ./machines { all_machines, no_machines }

// A limit of 1 makes the allowance 600.
fn outlook(used: Size, machines: PerMachine<Size>) -> Outlook {
  Outlook { limit: 1, used, street: 100, machines }
}

const production: PerMachine<Size> = [90, 70, 50, 0, 0, 0, 0, 0]

fn paused_by_best(outlooks: List<Outlook>, needed: List<Machine> = []) -> List<Machine>? {
  best = try Forecast { outlooks, production }.recommended_set(needed: set_of(needed))
  Machine.all.filter(machine => not best.has(machine))
}

test "a plan is within if it lands exactly on the limit, and not if it's one unit over" {
  expect outlook(200, [100, 100, 100, 0, 0, 0, 0, 0]).is_within()
  expect not outlook(201, [100, 100, 100, 0, 0, 0, 0, 0]).is_within()
}

test "everything is recommended to run only if that leaves 2% to spare" {
  expect paused_by_best([outlook(188, [100, 100, 100, 0, 0, 0, 0, 0])]) == some([])
  expect paused_by_best([outlook(189, [100, 100, 100, 0, 0, 0, 0, 0])]) == some([:breaker_3])
}

test "the margin is given up when no set can leave it" {
  expect paused_by_best([outlook(490, [6, 4, 1, 0, 0, 0, 0, 0])]) == some([:breaker_3])
}

test "the loudest machine stays on when pausing a quieter one costs less" {
  expect paused_by_best([outlook(100, [300, 150, 20, 0, 0, 0, 0, 0])]) == some([:breaker_2])
}

test "one pause that helps two neighbors beats the cheapest pause for each" {
  north = outlook(288, [150, 150, 0, 0, 0, 0, 0, 0])
  south = outlook(288, [150, 0, 150, 0, 0, 0, 0, 0])
  expect paused_by_best([north, south]) == some([:breaker_1])
}

test "nothing is recommended when even a silent site would be over" {
  expect paused_by_best([outlook(501, [0; 8])]) is none
  expect paused_by_best([outlook(500, [1; 8])]) == some(Machine.all.list())
}

test "the projection and the loss count just the right machines" {
  forecast = Forecast { outlooks: [outlook(7, [1, 2, 4, 8, 16, 32, 64, 128])], production }
  running = set_of([:breaker_2, :truck_2])
  expect forecast.outlooks[0].projected(running: running) == 237
  expect forecast.loss(running) == 140
  expect forecast.loss(all_machines) == 0 and forecast.loss(no_machines) == 210
}

test "a needed machine keeps running, at the cost of dearer pauses and then of the margin" {
  loud = outlook(100, [300, 150, 20, 0, 0, 0, 0, 0])
  expect paused_by_best([loud], needed: [:breaker_2]) == some([:breaker_1])
  expect paused_by_best([loud], needed: [:breaker_1, :breaker_2]) is none
  narrow = outlook(190, [300, 150, 5, 0, 0, 0, 0, 0])
  expect paused_by_best([narrow], needed: [:breaker_1]) == some([:breaker_2])
}
