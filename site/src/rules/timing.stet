// Looks for cheap times to pause the machines. This only proposes orders, and may miss the best.
// Whether they leave the margin is decided in timed.stet.
import ./advice { loss_of }
import ./clock { Minute, period }
import ./day { Day, Orders }
import ./forecast { arriving, sources_left, unpaused_forecast }
import ./ground { Neighbor, neighbor_count }
import ./machines { Machine, PerMachine, machine_count, no_machines, per_machine }
import ./pauses { Pause, Pauses, rest_of_day }
import ./schedule
import ./screens { Layout, walls_of }

pub const mark_minutes = 10

// The rest of the day is cut into slots at the marks. The first slot begins now.
fn slot_start(now: Minute, slot: Int) -> Minute {
  max(now, (now / mark_minutes + slot) * mark_minutes)
}

// The slots in which a machine is paused, which may be none.
data Slots { from: Int = 0, until: Int = 0 }

fn Slots.is_empty(self) -> Bool { @from >= @until }

fn Slots.pause(self, now: Minute) -> Pause? {
  if @is_empty() { return none }
  Pause { from: slot_start(now, @from), until: slot_start(now, @until) }
}

// Each neighbor's energy, as a part of their allowance.
type Noise = [F64; neighbor_count]

// What a machine will have earned and added by the start of a slot, if it isn't paused.
data Tally { earnings: Int = 0, noise: Noise = [0.0; neighbor_count] }

// Each machine's tallies, up to one for the period's end.
type Tallies = List<List<Tally>>

// `excess` is the noise that has still to be saved to leave the margin.
data Draft {
  paused: PerMachine<Slots> = [Slots {}; machine_count],
  loss: Int = 0,
  excess: Noise = [0.0; neighbor_count],
}

// The cheapest orders that are found for any of these layouts. An earlier layout wins a tie.
pub fn search(day: Day, layouts: [Layout]) -> Orders? {
  var found = List<Orders>()
  for i, layout in layouts {
    if layouts[..i].has(layout) { continue }
    if pauses_for(day, layout) is some(pauses) { found.push(Orders { pauses, layout }) }
  }

  found.min_by(orders => loss_of(day, orders))
}

fn pauses_for(day: Day, layout: Layout) -> Pauses? {
  forecast = unpaused_forecast(day, layout)
  running = try forecast.recommended_set()
  tallies = Machine.all.map(machine => tallies_of(day, layout, machine))
  var unpaused = Draft {}
  for i, outlook in forecast.outlooks {
    room = outlook.allowance_with_margin() - outlook.projected(running: no_machines)
    if room < 0 { return none }
    unpaused.excess[i] = -F64(room) / F64(outlook.allowance())
    for tally in tallies { unpaused.excess[i] += tally[tally.size - 1].noise[i] }
  }

  // The search starts once from no pauses, and once from the best whole-day ones.
  var whole_day = copy unpaused
  for i, machine in Machine.all {
    if running.has(machine) { continue }
    whole_day.set(tallies, i, Slots { until: tallies[i].size - 1 })
  }

  drafts = [unpaused, whole_day].filter_map(it => it.settled(tallies, day.minute))
  best = try drafts.min_by(it => it.loss)
  per_machine(machine => best.paused[Int(machine)].pause(day.minute))
}

// Each slot's noise is rounded up, so a draft is never thought quieter than its forecast.
fn tallies_of(day: Day, layout: Layout, machine: Machine) -> List<Tally> {
  walls = walls_of(layout)
  var tallies: List<Tally> = [Tally {}]
  for slot in 0..period / mark_minutes - day.minute / mark_minutes {
    from = slot_start(day.minute, slot)
    afterward = rest_of_day(slot_start(day.minute, slot + 1))
    sources = sources_left(day.estimate, machine, from, afterward)
    var tally = tallies[slot]
    tally.earnings += machine.earnings * schedule.minutes_left(machine, from, pause: afterward)
    for i, neighbor in Neighbor.all {
      tally.noise[i] += F64(arriving(sources, neighbor, walls)) / F64(day.ledgers[i].allowance())
    }

    tallies.push(tally)
  }

  tallies
}

fn earnings_in(slots: Slots, tally: [Tally]) -> Int {
  tally[slots.until].earnings - tally[slots.from].earnings
}

fn noise_in(slots: Slots, tally: [Tally], neighbor: Int) -> F64 {
  tally[slots.until].noise[neighbor] - tally[slots.from].noise[neighbor]
}

fn Draft.fits(self) -> Bool { @excess.all(it => it <= 0.0) }

fn Draft.set(edit self, tallies: Tallies, machine: Int, slots: Slots) {
  (was, tally) = (@paused[machine], tallies[machine])
  @loss += earnings_in(slots, tally) - earnings_in(was, tally)
  for i in 0..neighbor_count { @excess[i] -= noise_in(slots, tally, i) - noise_in(was, tally, i) }
  @paused[machine] = slots
}

// Makes the draft fit, and then changes one pause at a time and mends the rest, for as long as that
// makes it cheaper.
fn Draft.settled(self, tallies: Tallies, now: Minute) -> Draft? {
  var best = try @mended(tallies, none)
  loop {
    before = best.loss
    for i, machine in Machine.all {
      for slots in cuts(best.paused[i]) + whole_stints(machine, now) {
        var changed = copy best
        changed.set(tallies, i, slots)
        if changed.mended(tallies, i) is some(other) and other.loss < best.loss { best = other }
      }
    }

    if best.loss == before { return best }
  }
}

// No pause, and this one with more and more cut off either end.
fn cuts(slots: Slots) -> List<Slots> {
  if slots.is_empty() { return [] }
  var found: List<Slots> = [Slots {}]
  for cut in [1, 2, 4, 8] {
    if cut >= slots.until - slots.from { break }
    found.push(Slots { ..slots, from: slots.from + cut })
    found.push(Slots { ..slots, until: slots.until - cut })
  }

  found
}

// The pauses that cover one of a machine's stints, or several in a row.
fn whole_stints(machine: Machine, now: Minute) -> List<Slots> {
  stints = schedule.work_left(machine, now, none)
  var found = List<Slots>()
  for i, first in stints {
    for last in stints[i..] {
      found.push(Slots {
        from: first.from / mark_minutes - now / mark_minutes,
        until: last.until.ceil_div(mark_minutes) - now / mark_minutes,
      })
    }
  }

  found
}

// Lengthens pauses until the draft fits, and then takes back what wasn't needed. The `held`
// machine's pause is never lengthened, and is the last to be shortened.
fn Draft.mended(take self, tallies: Tallies, held: Int?) -> Draft? {
  while not @fits() {
    (machine, slots) = try @best_step(tallies, held)
    @set(tallies, machine, slots)
  }

  for machine in 0..machine_count {
    if machine != held { @shorten(tallies, machine) }
  }

  if held is some(machine) { @shorten(tallies, machine) }
  self
}

// Slots in one place differ by rounding, so those that are this close count as equally good.
const near_tie = 0.9999

// The pause that takes in one more slot of work, and does the most good for each dollar. A later
// slot wins a tie, since the forecast leans loud and a late pause may turn out not to be needed.
fn Draft.best_step(self, tallies: Tallies, held: Int?) -> (Int, Slots)? {
  var best: (Int, Slots)? = none, most = 0.0
  for machine, tally in tallies {
    if machine == held { continue }
    was = @paused[machine]
    already_lost = earnings_in(was, tally)
    for slot in 0..tally.size - 1 {
      step = Slots { from: slot, until: slot + 1 }
      longer = if was.is_empty() { step } else { Slots { from: min(was.from, slot), until: max(was.until, slot + 1) } }
      cost = earnings_in(step, tally)
      if cost == 0 or earnings_in(longer, tally) != already_lost + cost { continue }

      // The farther over a neighbor is, the more their relief counts.
      var good = 0.0
      for i, excess in @excess {
        if excess > 0.0 { good += excess * min(excess, noise_in(step, tally, i)) / F64(cost) }
      }

      if good >= most * near_tie { (best, most) = ((machine, longer), good) }
    }
  }

  best
}

fn Draft.shorten(edit self, tallies: Tallies, machine: Int) {
  for (later, sooner) in [(1, 0), (0, 1)] {
    while not @paused[machine].is_empty() {
      was = @paused[machine]
      var shorter = copy self
      shorter.set(tallies, machine, Slots { from: was.from + later, until: was.until - sooner })
      if not shorter.fits() { break }
      self = shorter
    }
  }
}
