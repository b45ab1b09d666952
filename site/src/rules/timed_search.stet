// Looks for cheap times to pause the machines. This only proposes orders, and may miss the best.
// Whether they leave the margin is decided in timed_rule.stet.
import ./clock { Minute, period }
import ./day { Day, Orders }
import ./forecast { arriving, sources_left, unpaused_forecast }
import ./ground { Neighbor, neighbor_count }
import ./machines { Machine, MachineSet, PerMachine, machine_count, no_machines, per_machine }
import ./pauses { Pause, Pauses, rest_of_day }
import ./pricing { loss_of }
import ./schedule
import ./screens { Layout, walls_of }
import ./timed_rule { is_in_whole_slots, slot_minutes }

fn slot_start(now: Minute, slot: Int) -> Minute {
  max(now, (now / slot_minutes + slot) * slot_minutes)
}

// The slots in which a machine is paused, which may be none.
data Slots { from: Int = 0, until: Int = 0 }

fn Slots.is_empty(self) -> Bool { @from >= @until }

fn Slots.pause(self, now: Minute) -> Pause? {
  if @is_empty() { return none }
  Pause { from: slot_start(now, @from), until: slot_start(now, @until) }
}

// Each neighbor's energy, as a part of their allowance.
type Noise = [F64; neighbor_count]

// What a machine will have earned and added by the start of a slot, if it isn't paused.
data Tally { earnings: Int = 0, noise: Noise = [0.0; neighbor_count] }

// One machine's work from now on. The last tally is for the period's end, and `stints` are those
// that may be paused.
data Work { tallies: List<Tally>, stints: List<Slots> }

fn Work.all_slots(self) -> Slots { Slots { until: @tallies.size - 1 } }

fn Work.earnings(self, slots: Slots) -> Int {
  @tallies[slots.until].earnings - @tallies[slots.from].earnings
}

fn Work.noise(self, slots: Slots, neighbor: Int) -> F64 {
  @tallies[slots.until].noise[neighbor] - @tallies[slots.from].noise[neighbor]
}

// `excess` is the noise that has still to be saved to leave the margin.
data Draft {
  paused: PerMachine<Slots> = [Slots {}; machine_count],
  loss: Int = 0,
  excess: Noise = [0.0; neighbor_count],
}

// The cheapest orders that are found for any of these layouts. An earlier layout wins a tie.
pub fn search(day: Day, layouts: [Layout], needed: MachineSet = no_machines) -> Orders? {
  claim if result is some(orders) {
    is_in_whole_slots(orders, day.minute) and orders.spares(needed)
  }

  var found = List<Orders>()
  for i, layout in layouts {
    if layouts[..i].has(layout) { continue }
    if pauses_for(day, layout, needed) is some(pauses) { found.push(Orders { pauses, layout }) }
  }

  found.min_by(orders => loss_of(day, orders))
}

fn pauses_for(day: Day, layout: Layout, needed: MachineSet) -> Pauses? {
  claim if result is some(pauses) { is_in_whole_slots(Orders { pauses, layout }, day.minute) }
  claim if result is some(pauses) { Orders { pauses, layout }.spares(needed) }

  forecast = unpaused_forecast(day, layout)
  running = try forecast.recommended_set(needed: needed)
  site = Machine.all.map(machine => work_of(day, layout, machine, needed))
  var from_none = Draft {}
  for i, outlook in forecast.outlooks {
    room = outlook.allowance_with_margin() - outlook.projected(running: no_machines)
    if room < 0 { return none }
    from_none.excess[i] = -F64(room) / F64(outlook.allowance())
    for work in site { from_none.excess[i] += work.noise(work.all_slots(), i) }
  }

  // The search starts once from no pauses, and once from the best whole-day ones.
  var from_whole_day = copy from_none
  for i, machine in Machine.all {
    if not running.has(machine) { from_whole_day.set(site, i, site[i].all_slots()) }
  }

  drafts = [from_none, from_whole_day].filter_map(it => it.settled(site))
  best = try drafts.min_by(it => it.loss)
  per_machine(it => if needed.has(it) { none } else { best.paused[Int(it)].pause(day.minute) })
}

// Each slot's noise is rounded up, so a draft is never thought quieter than its forecast.
fn work_of(day: Day, layout: Layout, machine: Machine, needed: MachineSet) -> Work {
  first_slot = day.minute / slot_minutes
  walls = walls_of(layout)
  var tallies: List<Tally> = [Tally {}]
  for slot in 0..period / slot_minutes - first_slot {
    from = slot_start(day.minute, slot)
    afterward = rest_of_day(slot_start(day.minute, slot + 1))
    sources = sources_left(day.estimate, machine, from, afterward)
    var tally = tallies[slot]
    tally.earnings += machine.earnings * schedule.minutes_left(machine, from, pause: afterward)
    for i, neighbor in Neighbor.all {
      tally.noise[i] += F64(arriving(sources, neighbor, walls)) / F64(day.ledgers[i].allowance())
    }

    tallies.push(tally)
  }

  if needed.has(machine) { return Work { tallies, stints: [] } }
  stints = schedule.work_left(machine, day.minute, none).map(it => Slots {
    from: it.from / slot_minutes - first_slot,
    until: it.until.ceil_div(slot_minutes) - first_slot,
  })

  Work { tallies, stints }
}

fn Draft.fits(self) -> Bool { @excess.all(it => it <= 0.0) }

fn Draft.set(edit self, site: [Work], machine: Int, slots: Slots) {
  (was, work) = (@paused[machine], site[machine])
  @loss += work.earnings(slots) - work.earnings(was)
  for i in 0..neighbor_count { @excess[i] -= work.noise(slots, i) - work.noise(was, i) }

  @paused[machine] = slots
}

// Makes the draft fit, and then changes one pause at a time and mends the rest, for as long as that
// makes it cheaper.
fn Draft.settled(self, site: [Work]) -> Draft? {
  var best = try @mended(site, none)
  loop {
    before = best.loss
    for i, work in site {
      for slots in cuts(best.paused[i]) + work.whole_stints() {
        var changed = copy best
        changed.set(site, i, slots)
        if changed.mended(site, i) is some(other) and other.loss < best.loss { best = other }
      }
    }

    if best.loss == before { return best }
  }
}

// No pause, and this one with more and more cut off either end.
fn cuts(slots: Slots) -> List<Slots> {
  if slots.is_empty() { return [] }
  var found: List<Slots> = [Slots {}]
  for cut in [1, 2, 4, 8] {
    if cut >= slots.until - slots.from { break }
    found.push(Slots { ..slots, from: slots.from + cut })
    found.push(Slots { ..slots, until: slots.until - cut })
  }

  found
}

// The pauses that cover one stint, or several in a row.
fn Work.whole_stints(self) -> List<Slots> {
  var found = List<Slots>()
  for i, first in @stints {
    for last in @stints[i..] { found.push(Slots { from: first.from, until: last.until }) }
  }

  found
}

// Lengthens pauses until the draft fits, and then takes back what wasn't needed. The `held`
// machine's pause is never lengthened, and is the last to be shortened.
fn Draft.mended(take self, site: [Work], held: Int?) -> Draft? {
  while not @fits() {
    (machine, slots) = try @best_step(site, held)
    @set(site, machine, slots)
  }

  for machine in 0..machine_count {
    if machine != held { @shorten(site, machine) }
  }

  if held is some(machine) { @shorten(site, machine) }
  self
}

// The pause that takes in one more slot of work, and does the most good for each dollar.
fn Draft.best_step(self, site: [Work], held: Int?) -> (Int, Slots)? {
  var best: (Int, Slots)? = none, most = 0.0
  for machine, work in site {
    if machine == held { continue }
    was = @paused[machine]
    for stint in work.stints {
      longer = lengthened(was, stint) else continue
      cost = F64(work.earnings(longer) - work.earnings(was))

      // The farther over a neighbor is, the more their relief counts.
      var good = 0.0
      for i, excess in @excess {
        if excess > 0.0 {
          good += excess * min(excess, work.noise(longer, i) - work.noise(was, i))
        }
      }

      if good > most * cost { (best, most) = ((machine, longer), good / cost) }
    }
  }

  best
}

// The pause with one more slot of this stint, if there is one. It grows from the stint's end, since
// the forecast leans loud and a late pause may turn out not to be needed.
fn lengthened(was: Slots, stint: Slots) -> Slots? {
  if was.is_empty() { return Slots { ..stint, from: stint.until - 1 } }
  if stint.from < was.from { return Slots { ..was, from: min(was.from, stint.until) - 1 } }
  if stint.until > was.until {
    return Slots { ..was, until: max(was.until, stint.from) + 1 }
  }

  none
}

fn Draft.shorten(edit self, site: [Work], machine: Int) {
  for (later, sooner) in [(1, 0), (0, 1)] {
    while not @paused[machine].is_empty() {
      was = @paused[machine]
      var shorter = copy self
      shorter.set(site, machine, Slots { from: was.from + later, until: was.until - sooner })
      if not shorter.fits() { break }
      self = shorter
    }
  }
}
