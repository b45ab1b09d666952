// What the page knows, and all that the officer can do to it.
import ./alerts
import ./rules/advice
import ./rules/clock { at }
import ./rules/day { Day, Orders, first_orders }
import ./rules/forecast { forecast_for }
import ./rules/ground { Neighbor }
import ./rules/machines { Machine }
import ./rules/placing
import ./rules/screens { Layout, Screen }

// The officer arrives when the meters already have something to say.
const arrival = at(9, minutes: 30)
const minutes_between_searches = 10

pub table Speed | label: Str | minutes_a_second: F64 {
  slow          | "Slow"     | 2.0
  normal        | "Normal"   | 6.0
  fast          | "Fast"     | 20.0
}

pub var day = morning(1)
pub var orders = first_orders
pub var is_running = false
pub var speed = Speed.normal
pub var selected = Neighbor.birch

// Searching for layouts is slow, so it's done only now and then. Whether they keep the limits is
// worked out afresh after every change.
var proposed: List<Layout> = placing.proposals(@day, @orders.layout)

pub live forecast = forecast_for(@day, @orders.layout)
pub live is_within = @forecast.is_within(@orders.running)
pub live loss = advice.loss_of(@day, @orders, @forecast)

// While the officer's own plan keeps the limits, only a cheaper one is worth offering.
pub live choices = advice.choices(@day, [@orders.layout] + @proposed)
  .filter(choice => not @is_within or choice.loss < @loss)

pub live standing = advice.standing(@is_within, @loss, @choices)

fn morning(number: Int) -> Day {
  var fresh = Day(number)
  while fresh.minute < arrival { fresh.advance(first_orders) }
  fresh
}

task run_clock {
  run while @is_running

  var last_frame = await Window.next_frame(), minutes_due = 0.0
  loop {
    now = await Window.next_frame()

    // A hidden tab gets no frames, and the day waits for it.
    minutes_due += min(now - last_frame, 250.0) / 1000.0 * @speed.minutes_a_second
    last_frame = now
    while minutes_due >= 1.0 {
      minutes_due -= 1.0
      if not work_a_minute() { return }
    }
  }
}

// Returns false if the clock has had to stop.
fn work_a_minute() -> Bool {
  before = @standing
  @day.advance(@orders)
  if @day.minute % minutes_between_searches == 0 { search_layouts() }
  alerts.announce_gaps(@day)
  needs_officer =
    not @day.is_over() and @standing != before and alerts.announce(@standing, @day.minute)
  if @day.is_over() or needs_officer {
    @is_running = false
    return false
  }

  true
}

fn search_layouts() { @proposed = placing.proposals(@day, @orders.layout) }

action search_layouts_soon() {
  restart if running

  await sleep(250ms)
  search_layouts()
}

pub fn toggle_clock() { @is_running = not @is_running and not @day.is_over() }

pub fn select(neighbor: Neighbor) { @selected = neighbor }

pub fn set_speed(chosen: Speed) { @speed = chosen }

pub fn skip_half_an_hour() {
  for _ in 0..30 {
    if not work_a_minute() { return }
  }
}

pub fn toggle_machine(machine: Machine) {
  if not @day.is_over() { @orders.running = @orders.running.toggled(machine) }
}

// The clock stops, so that trying a screen in several places is paid for as one move.
pub fn move_screen(index: Int, screen: Screen) {
  @is_running = false
  if not @day.is_over() { @orders.layout[index] = screen }
  search_layouts_soon()
}

pub fn put_screens_back() { give(Orders { ..@orders, layout: @day.layout }) }

pub fn give(chosen: Orders) {
  @orders = chosen
  search_layouts()
}

pub fn start_day(number: Int) {
  @is_running = false
  @day = morning(number)
  give(first_orders)
}
