// Turns the rules' points, whose y is up, into SVG's paths, whose y is down.
import ../rules/point { Point }

const steps_per_hump = 24

pub fn coordinates(point: Point) -> Text { "{point.x.to_fixed(2)} {(0.0 - point.y).to_fixed(2)}" }

pub fn through(points: [Point]) -> Text { "M {points.map(coordinates).join(" L ")}" }

// Follows a curve across a hump, from its start to this part of the way.
pub fn curve(up_to: F64, point_at: fn(F64) -> Point) -> Text {
  through(
    List.filled_by(steps_per_hump + 1, step => point_at(up_to * F64(step) / F64(steps_per_hump)))
  )
}
