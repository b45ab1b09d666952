// The lie of the land. Distances are in meters, with x to the east and y to the south.
import ./sound { Energy }

pub data Point { x: F64, y: F64 }
pub Point is vector

pub fn point(x: F64, y: F64) -> Point { Point { x, y } }

pub fn Point.length(self) -> F64 { (@x * @x + @y * @y).sqrt() }
pub fn Point.cross(self, other: Point) -> F64 { @x * other.y - @y * other.x }
pub fn Point.degrees(self) -> F64 { @y.atan2(@x).to_degrees() }

pub data Area { left: F64, top: F64, right: F64, bottom: F64 }

pub fn Area.width(self) -> F64 { @right - @left }
pub fn Area.height(self) -> F64 { @bottom - @top }

pub const district = Area { left: 0, top: 0, right: 176, bottom: 116 }
pub const building_site = Area { left: 38, top: 26, right: 138, bottom: 86 }

// `limit` is in decibels, and applies to the period's average of all that the meter hears.
// `usual_street` is the level of the traffic there on an ordinary day.
pub table Neighbor | label: Str      | limit: F64 | usual_street: F64 | meter: Point {
  alder            | "Alder Court"   | 70.0       | 56.0              | point(82, 18)
  school           | "Linnet School" | 69.0       | 57.0              | point(150, 52)
  mill             | "Mill Lofts"    | 72.0       | 65.0              | point(104, 101)
  birch            | "Birch House"   | 70.0       | 62.0              | point(23, 52)
}

pub const neighbor_count = 4

pub fn Neighbor.limit_energy(self) -> Energy { sound.energy_at(@limit) }

expect Neighbor.all.size == neighbor_count
