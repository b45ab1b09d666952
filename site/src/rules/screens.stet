// The movable noise screens, and how sound gets from a machine to a listener past them.
import json { Json }
import math { tau }
import ./ground { Point, building_site, point }
import ./sound

pub const screen_length = 14.0

// A screen's middle, and the degrees by which it's turned clockwise from lying east to west.
pub data Screen { x: Int, y: Int, turn: Int }
pub Screen is Json

pub const screen_count = 3
pub type Layout = [Screen; screen_count]

// Where the night shift left the screens.
pub const first_layout: Layout = [
  Screen { x: 70, y: 33, turn: 0 },
  Screen { x: 43, y: 76, turn: 90 },
  Screen { x: 47, y: 76, turn: 90 },
]

pub fn letter(index: Int) -> Text { "{Char(u8('A' + index))}" }

// The nearest screen to this one that's wholly inside the site.
pub fn screen_at(middle: Point, degrees: F64) -> Screen {
  turn = degrees.round().to_int_clamped().floor_mod(180)
  half = half_span(turn)
  Screen {
    x: fit(middle.x, half.x.abs(), building_site.left, building_site.right),
    y: fit(middle.y, half.y.abs(), building_site.top, building_site.bottom),
    turn,
  }
}

fn fit(middle: F64, reach: F64, low: F64, high: F64) -> Int {
  margin = reach.round() + 1.0
  middle.round().clamp(low + margin, high - margin).to_int_clamped()
}

fn half_span(turn: Int) -> Point {
  angle = F64(turn).to_radians()
  point(angle.cos(), angle.sin()) * (screen_length / 2.0)
}

pub fn Screen.middle(self) -> Point { point(F64(@x), F64(@y)) }

// A screen as a line, which saves working out its angle for each path that's tested against it.
pub data Wall { start: Point, span: Point }

pub fn Screen.wall(self) -> Wall {
  half = half_span(@turn)
  Wall { start: @middle() - half, span: half * 2.0 }
}

pub fn walls_of(layout: Layout) -> List<Wall> { layout.map(screen => screen.wall()) }

// Sound bends round the ends of a screen, so its effect fades away over this many meters.
const soft_end = 2.0

// The decibels that a screen takes off a path. It's up to 10 right beside the machine, and falls
// toward 3 farther off, where the upper floors look over it.
pub fn Wall.loss(self, source: Point, listener: Point) -> F64 {
  path = listener - source
  slant = path.cross(@span)
  if slant == 0.0 { return 0.0 }
  offset = @start - source
  (along_path, along_wall) = (offset.cross(@span) / slant, offset.cross(path) / slant)
  if not (0.0 < along_path < 1.0 and 0.0 < along_wall < 1.0) { return 0.0 }

  from_end = min(along_wall, 1.0 - along_wall) * screen_length
  from_source = along_path * path.length()
  (3.0 + 7.0 / (1.0 + from_source * from_source / 100.0)) * min(from_end / soft_end, 1.0)
}

// The part of a source's sound power that a listener gets. It spreads over a half sphere, and only
// the best screen on the path counts.
pub fn reach(source: Point, listener: Point, walls: [Wall]) -> F64 {
  path = listener - source
  spread = 1.0 / (tau * max(path.x * path.x + path.y * path.y, 1.0))
  var loss = 0.0
  for wall in walls { loss = max(loss, wall.loss(source, listener)) }
  if loss == 0.0 { spread } else { spread * sound.ratio(-loss) }
}
