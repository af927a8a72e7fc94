// A point in the plane, with y pointing up. The drawings turn that over, since SVG's points down.
pub data Point { x: F64, y: F64 }
pub Point is vector

pub fn Point.length(self) -> F64 { @x.hypot(@y) }
pub fn Point.dot(self, other: Point) -> F64 { @x * other.x + @y * other.y }
pub fn Point.cross(self, other: Point) -> F64 { @x * other.y - @y * other.x }

// Turns the point clockwise about the origin, which is how a wheel turns as it rolls to the right.
pub fn Point.turned(self, radians: F64) -> Point {
  (sin, cos) = (radians.sin(), radians.cos())
  Point { x: @x * cos + @y * sin, y: @y * cos - @x * sin }
}
