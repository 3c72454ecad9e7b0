// SVG paths through points of the site.
import ../rules/geometry { Point }

pub fn line(points: [Point]) -> Text {
  if points.is_empty() { return "" }
  "M" + points.map(point => "{point.x} {point.y}").join("L")
}

pub fn polygon(points: [Point]) -> Text { line(points) + "Z" }

// With round caps, each point is drawn as a dot, and thousands of them need only one element.
pub fn dots(points: [Point]) -> Text { points.map(point => "M{point.x} {point.y}h0").join("") }
