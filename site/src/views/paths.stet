// Lists of points, as SVG paths.
import ../rules/ground { Point }

pub fn line_through(points: [Point]) -> Text {
  "M " + points.map(it => "{it.x.round_to(1)},{it.y.round_to(1)}").join(" ")
}

pub fn shape_round(points: [Point]) -> Text { line_through(points) + " Z" }

expect shape_round([Point { x: 1, y: 2.26 }, Point { x: 3.5, y: 4 }]) == "M 1,2.3 3.5,4 Z"
