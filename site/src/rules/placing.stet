// Looks for good places for the screens. This only proposes layouts, and may miss the best one.
// Whether a layout keeps the limits is decided in whole_day_advice.stet.
import ./day { Day, move_cost }
import ./forecast { unpaused_forecast }
import ./ground { Neighbor, Point, point }
import ./machines { Machine, MachineSet, all_machines, no_machines }
import ./plan { Forecast }
import ./schedule { haul_middle, haul_radii }
import ./screens { Layout, Screen, screen_at, screen_count }
import ./sparing { sparable }
import ./whole_day_advice { choice_with, whole_day_choices }

// These are in meters.
const standoff = 5.0
const earshot = 60.0
const clearance = 3.0

const screen_indexes: List<Int> = List.filled_by(screen_count, i => i)

// The layouts to offer from now on: new proposals, and the best of those that were `found` before.
pub fn search(day: Day, start: Layout, found: [Layout], needed: MachineSet) -> List<Layout> {
  // The harm: searching again never makes the cheapest choice dearer, wherever it starts from.
  claim is_no_dearer(day, result, found, needed)

  // Nor does putting marks on and taking them all off again.
  claim is_no_dearer(day, result, found, no_machines)

  var layouts = proposals(day, start, needed: needed)

  // If some marks have to give way, the room that was found for the others is kept.
  spared = sparable(day, layouts + found, needed)
  if whole_day_choices(day, found, needed: spared).first() is some(best) {
    layouts.push(best.orders.layout)
  }

  if needed != no_machines and whole_day_choices(day, found).first() is some(best) {
    layouts.push(best.orders.layout)
  }

  layouts
}

spec fn is_no_dearer(day: Day, layouts: [Layout], found: [Layout], needed: MachineSet) -> Bool {
  every earlier in found {
    if choice_with(day, earlier, needed: needed) is some(known) {
      any layout in layouts {
        choice_with(day, layout, needed: needed) is some(choice) and choice.loss <= known.loss
      }
    }
  }
}

// The given layout, and then layouts that each move one more screen to where it helps most.
pub fn proposals(day: Day, start: Layout, needed: MachineSet = no_machines) -> List<Layout> {
  spots = work_spots(day.minute)
  places = places_to_try(spots)
  var layouts: List<Layout> = [start], latest = start
  for _ in 0..screen_count {
    earlier = screen_indexes.filter(i => latest[i] != start[i])
    latest = best_move(day, needed, latest, screen_indexes.filter(i => not earlier.has(i)), places)

    // With the new screen's help, one that was placed earlier may do more good somewhere else.
    for i in earlier { latest = best_move(day, needed, latest, [i], places) }
    layouts.push(latest)
  }

  layouts
}

// The best layout in which one of the movable screens is at one of the places.
fn best_move(
  day: Day,
  needed: MachineSet,
  layout: Layout,
  movable: [Int],
  places: [Screen],
) -> Layout {
  var tries = List<Layout>()
  for i in movable {
    for place in places {
      if screen_indexes.any(other => other != i and are_touching(place, layout[other])) { continue }
      var moved = layout
      moved[i] = place
      if place != day.layout[i] { tries.push(moved) }
    }
  }

  tries.min_by(moved => score(day, needed, moved)) else layout
}

// What the best set of machines does for the limits. Only needed machines can make this depend on
// the layout.
type Fit = with_margin | narrow | over

// Lower is better. Production is lost a whole machine at a time, so many layouts tie, and then the
// one that most relieves the hardest-pressed neighbors wins.
fn score(day: Day, needed: MachineSet, layout: Layout) -> (Int, Int, Int) {
  forecast = unpaused_forecast(day, layout)

  // It may take several screens to make room for the needed machines, so getting nearer counts.
  running = forecast.recommended_set(needed: needed)
    else return (Int(Fit.over), 0, pressure(forecast, needed))
  fit: Fit = if forecast.has_margin(running: running) { :with_margin } else { :narrow }
  loss = forecast.loss(running) + day.moves_to(layout) * move_cost
  (Int(fit), loss, pressure(forecast, all_machines))
}

fn pressure(forecast: Forecast, running: MachineSet) -> Int {
  var total = 0.0
  for outlook in forecast.outlooks {
    total += (F64(outlook.projected(running: running)) / F64(outlook.allowance())).powi(4)
  }

  (total * 1e6).to_int_clamped()
}

// Everywhere that a breaker or a drill has still to work.
fn work_spots(now: Int) -> List<Point> {
  Machine.all.flat_map(
    machine => schedule.stints(machine).filter(it => it.until > now).filter_map(it => it.spot)
  )
}

// A screen can stand beside a spot, facing a neighbor, or on the fence in front of a meter.
fn places_to_try(spots: [Point]) -> List<Screen> {
  var places = List<Screen>()
  for neighbor in Neighbor.all {
    fence = screen_at(neighbor.meter, 0.0)
    places.push(screen_at(neighbor.meter, (neighbor.meter - fence.middle()).degrees() + 90.0))
    for spot in spots {
      path = neighbor.meter - spot
      if path.length() > earshot { continue }
      places.push(screen_at(spot + path * (standoff / path.length()), path.degrees() + 90.0))
    }
  }

  places.filter(place => not is_in_the_way(place, spots))
}

fn is_in_the_way(screen: Screen, spots: [Point]) -> Bool {
  posts(screen).any(post => is_on_haul_road(post) or spots.any(spot => is_near(spot, post)))
}

fn is_on_haul_road(post: Point) -> Bool {
  offset = post - haul_middle
  point(offset.x / (haul_radii.x + clearance), offset.y / (haul_radii.y + clearance)).length() < 1.0
}

fn are_touching(a: Screen, b: Screen) -> Bool {
  if (a.middle() - b.middle()).length() > screens.screen_length + clearance { return false }
  others = posts(b)
  posts(a).any(post => others.any(other => is_near(post, other)))
}

fn is_near(a: Point, b: Point) -> Bool { (a - b).length() < clearance }

// Points along a screen, close enough together to stand for all of it.
fn posts(screen: Screen) -> List<Point> {
  wall = screen.wall()
  List.filled_by(5, i => wall.start + wall.span * (F64(i) / 4.0))
}
