// What the page knows, and all that the officer can do to it.
import storage
import ./alerts
import ./rules/advice { Review }
import ./rules/day { Orders }
import ./rules/diary { Diary }
import ./rules/findings { Findings }
import ./rules/ground { Neighbor }
import ./rules/machines { Machine, no_machines, per_machine }
import ./rules/pauses { Pause }
import ./rules/placing
import ./rules/schedule
import ./rules/screens { Screen }
import ./rules/sparing
import ./rules/stopping

pub table Speed | label: Str | minutes_a_second: F64 {
  slow          | "Slow"     | 2.0
  normal        | "Normal"   | 6.0
  fast          | "Fast"     | 20.0
}

// Each tab has a day of its own, which outlasts a reload.
live saved = storage.slot("diary", Diary {}, area: :tab)

pub var day = @saved.value.replay()
var changes = @saved.value.changes
pub var is_running = false
pub var speed = Speed.normal
pub var selected = Neighbor.birch

pub live orders = diary.orders_at(@changes, @day.minute)

// The machines that aren't paused in this minute.
pub live running = pauses.running_at(@orders.pauses, @day.minute)

// The machines that the advice plans around. A mark isn't an order, so it's not among the changes.
pub var needed = @saved.value.needed

// What the searches have found. The code below tells it what has happened, and it does the rest.
var findings = Findings(@saved.value, @day)

pub live review = advice.review(
  @day,
  @orders,
  @needed,
  @findings.proposed,
  @findings.timed_layout,
  shown: @findings.shown,
)

pub live forecast = @review.forecast
pub live is_within = @review.is_within
pub live loss = @review.loss
pub live choices = @review.choices
pub live listed = @review.listed()
pub live standing = @review.standing
pub live act_by = @review.act_by
pub live unspared = sparing.unspared(@listed, @needed)

// The harm: however the page came to this moment, its choices pause no needed machine that a search
// from here would spare.
tested claim if not @unspared.is_empty() {
  searched = placing.search(@day, @orders.layout, @findings.proposed, @needed)
  spared = sparing.sparable(@day, searched + [@day.layout, @findings.timed_layout], @needed)
  @choices.all(it => it.orders.spares(spared))
}

task search_before_giving_way {
  run while not @unspared.is_empty()
  restart on @day.minute, @orders.layout, @needed

  @findings.before_giving_way(@day, @orders.layout, @needed)
}

// A screen that's being dragged moves too often for a search at each step.
action search_after_moving() {
  restart if running

  await sleep(250ms)
  @findings.after_moving_screen(@day, @orders.layout, @needed, @choices.first())
}

task save {
  restart on @day.minute, @day.world.seed, @changes, @needed, @findings

  @saved.set(Diary {
    day: @day.world.seed,
    minute: @day.minute,
    changes: @changes,
    proposed: @findings.proposed,
    timed_layout: @findings.timed_layout,
    needed: @needed,
    shown: @findings.shown_with(@choices.first()),
  })
}

task run_clock {
  run while @is_running

  var last_review = @review
  var last_frame = await Window.next_frame(), minutes_due = 0.0
  loop {
    now = await Window.next_frame()

    // The officer's own orders may have changed things since the last frame.
    if stop_for_news(last_review) { return }

    // A hidden tab gets no frames, and the day waits for it.
    minutes_due += min(now - last_frame, 250.0) / 1000.0 * @speed.minutes_a_second
    last_frame = now
    while minutes_due >= 1.0 {
      minutes_due -= 1.0
      if not work_a_minute() { return }
    }

    last_review = @review
  }
}

// Returns false if the clock has had to stop.
fn work_a_minute() -> Bool {
  before = @review
  @day.advance(@orders)
  @findings.after_minute(@day, @orders.layout, @needed)
  alerts.announce_gaps(@day)
  not stop_for_news(before)
}

// Stops the clock if the day is over or the officer is needed, and says whether it did.
fn stop_for_news(before: Review) -> Bool {
  if not @day.is_over() {
    reason = stopping.reason_to_stop(before, @review)
    last_warning = stopping.last_warning(before, @review)
    if reason is none and last_warning is none { return false }
    alerts.announce_stop(@review, reason, last_warning)
  }

  @is_running = false
  true
}

pub fn toggle_clock() { @is_running = not @is_running and not @day.is_over() }

pub fn stop_clock() { @is_running = false }

pub fn select(neighbor: Neighbor) { @selected = neighbor }

pub fn set_speed(chosen: Speed) { @speed = chosen }

pub fn skip_half_an_hour() {
  for _ in 0..30 {
    if not work_a_minute() { return }
  }
}

// Taking hold of a screen without moving it isn't an order.
fn set_orders(chosen: Orders) {
  if not @day.is_over() and chosen != @orders { diary.note(edit @changes, @day.minute, chosen) }
}

pub fn give(chosen: Orders) {
  set_orders(chosen)
  @findings.search(@day, @orders.layout, @needed)
}

pub fn has_finished(machine: Machine) -> Bool { schedule.minutes_left(machine, @day.minute) == 0 }

pub fn booking(machine: Machine) -> Pause? {
  pauses.left_of(@orders.pause_of(machine), @day.minute)
}

// With none, this cancels the machine's booking.
pub fn book(machine: Machine, pause: Pause?) { set_orders(@orders.with_pause(machine, pause)) }

pub fn toggle_machine(machine: Machine) {
  if has_finished(machine) { return }
  set_orders(@orders.pressed(machine, @day.minute))
}

pub fn is_needed(machine: Machine) -> Bool { @needed.has(machine) }

// A machine that has finished can't be marked, but its mark can still be taken off.
pub fn can_toggle_needed(machine: Machine) -> Bool {
  is_needed(machine) or not has_finished(machine)
}

pub fn toggle_needed(machine: Machine) {
  // The harm: a mark never gives an order.
  claim never uses diary.note

  if not can_toggle_needed(machine) { return }
  (was_needed, first) = (@needed, copy @choices.first())
  @needed = @needed.toggled(machine)
  @findings.after_marking(@day, @orders.layout, @needed, was_needed, first)
}

pub fn pause_everything() {
  rest = pauses.rest_of_day(@day.minute)
  booked = per_machine(machine => if has_finished(machine) { none } else { rest })
  set_orders(Orders { ..@orders, pauses: booked })
}

// The clock stops, so that trying a screen in several places is paid for as one move.
pub fn move_screen(index: Int, screen: Screen) {
  @is_running = false
  var moved = copy @orders
  moved.layout[index] = screen
  set_orders(moved)
  search_after_moving()
}

pub fn put_screens_back() { give(Orders { ..@orders, layout: @day.layout }) }

pub fn has_begun() -> Bool { @day.minute > diary.arrival or not @changes.is_empty() }

pub fn start_day(number: Int) {
  blank = Diary { day: number }
  @is_running = false
  @day = blank.replay()
  @changes = []
  @needed = no_machines
  @findings = Findings(blank, @day)
  alerts.withdraw_dangers()
}

// After the last day that can be numbered, the days begin again.
pub fn start_next_day() { start_day(@day.world.seed.checked_add(1) else 1) }
