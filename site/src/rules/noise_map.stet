// The contours of the machines' estimated noise over the whole district.
import ./estimate { Estimate }
import ./ground { Point, district, point }
import ./machines { Machine, MachineSet }
import ./schedule
import ./screens { Layout, walls_of }
import ./sound

// The grid has a point every two meters, and reaches one cell past the district on each side.
const cell = 2.0
const columns = 91
const rows = 61

// The level at each point of the grid, row by row.
pub type NoiseMap { levels: List<F64> }

fn grid_point(index: Int) -> Point {
  point(F64(index % columns - 1), F64(index / columns - 1)) * cell
}

pub fn NoiseMap.new(
  estimate: Estimate,
  minute: Int,
  running: MachineSet,
  layout: Layout,
) -> NoiseMap {
  walls = walls_of(layout)
  sources = Machine.all
    .filter(machine => running.has(machine) and schedule.is_due(machine, minute))
    .map(
      machine => (
        schedule.place(machine, minute),
        sound.ratio(estimate.power(machine)) * machine.kind.duty,
      )
    )

  // The grid's outer ring is left silent, so that every contour closes.
  var levels = List.filled(columns * rows, 0.0)
  for row in 1..rows - 1 {
    for index in row * columns + 1..(row + 1) * columns - 1 {
      here = grid_point(index)
      var energy = 0.0
      for (place, power) in sources { energy += power * screens.reach(place, here, walls) }
      levels[index] = sound.level(energy)
    }
  }

  NoiseMap { levels }
}

// The line between two neighboring points of the grid, which a contour passes between.
data Crossing { loud: Int, quiet: Int }

// The closed loops round everywhere that's at least this loud, found by marching squares.
pub fn NoiseMap.contours(self, level: F64) -> List<List<Point>> {
  var links = @links(level), loops = List<List<Point>>()
  for start in links.keys() {
    var points = List<Point>(), crossing = start
    while links.swap_remove(crossing) is some(next) {
      points.push(@place_of(crossing, level))
      crossing = next
    }

    if not points.is_empty() { loops.push(points) }
  }

  loops
}

// For each crossing, the one that its contour comes to next.
fn NoiseMap.links(self, level: F64) -> Map<Crossing, Crossing> {
  var links = Map<Crossing, Crossing>()
  for first in 0..(rows - 1) * columns - 1 {
    corners = [first, first + 1, first + columns + 1, first + columns]
    if corners.count(corner => @levels[corner] >= level) is 0 | 4 { continue }

    // Going round the cell, each step into the quiet is joined to the next step out of it.
    for side in 0..4 {
      if @levels[corners[side]] < level or @levels[corners[(side + 1) % 4]] >= level { continue }
      var back = side + 2
      while @levels[corners[back % 4]] < level { back += 1 }
      links[Crossing { loud: corners[side], quiet: corners[(side + 1) % 4] }] = Crossing {
        loud: corners[back % 4],
        quiet: corners[(back - 1) % 4],
      }
    }
  }

  links
}

fn NoiseMap.place_of(self, crossing: Crossing, level: F64) -> Point {
  (loud, quiet) = (@levels[crossing.loud], @levels[crossing.quiet])
  start = grid_point(crossing.loud)
  start + (grid_point(crossing.quiet) - start) * ((loud - level) / (loud - quiet))
}

expect grid_point(columns * rows - 1) == point(district.right + cell, district.bottom + cell)
