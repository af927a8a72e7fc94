// A wheel, and the test of whether a shape can be one. Corners are on a grid of whole numbers, so
// that the test is exact.
import ./hump { Hold }
import ./point { Point }
import ./side { Side }

part wheel_proofs

pub const fewest_corners = 3
pub const most_corners = 8
pub const largest_radius = 130

// The hub needs this much room between the axle and each side.
const hub_radius = 20

pub type Coordinate = Int where -1000 <= it <= 1000

// A corner's place, measured from the axle.
pub data Corner { x: Coordinate, y: Coordinate }

pub fn Corner.point(self) -> Point { Point { x: F64(@x), y: F64(@y) } }

const axle = Corner { x: 0, y: 0 }

pub table Fault | advice: Str {
  corner_count  | "A wheel has from 3 to 8 corners."
  too_large     | "The wheel has to fit inside the ring."
  dented        | "A wheel can't have a dent, or a flat corner."
  off_the_axle  | "The axle has to stay well inside the wheel."
  short_side    | "That side would be too short to time."
}

// The corners run counterclockwise, and side i goes from corner i to the next.
pub type Wheel {
  pub readonly corners: List<Corner>,
  pub readonly sides: List<Side>,
  pub readonly holds: List<Hold>,
}
  claim 3 <= @corners.size <= 8 and @sides.size == @corners.size and @holds.size == @corners.size
  // Every wheel is convex, has its axle well inside it, and fits in the workshop's ring.
  claim is_convex(@corners) and surrounds_hub(@corners) and fits_ring(@corners)
  // Each side's hold is worked out from that side's two corners.
  claim every i in 0..@corners.size {
    identical(@sides[i], side_at(@corners, i)) and @holds[i] == @sides[i].milliseconds()
  }

// These say what a wheel's shape has to be. They share no code with the check in Wheel.new, so that
// a slip in one can't hide in the other.

// Any three corners, taken in their order, turn left.
spec fn is_convex(corners: [Corner]) -> Bool {
  every k in 0..corners.size {
    every j in 0..k {
      every i in 0..j { left_turn(corners[i], corners[j], corners[k]) > 0 }
    }
  }
}

// The axle is on the inner side of each side's line, and at least 20 from it. That distance is the
// sweep over the side's length.
spec fn surrounds_hub(corners: [Corner]) -> Bool {
  every i, a in corners {
    is_clear_of_axle(a, corners[if i == corners.size - 1 { 0 } else { i + 1 }])
  }
}

spec fn is_clear_of_axle(a: Corner, b: Corner) -> Bool {
  (dx, dy) = (a.x - b.x, a.y - b.y)
  sweep(a, b) > 0 and sweep(a, b) * sweep(a, b) >= 400 * (dx * dx + dy * dy)
}

spec fn fits_ring(corners: [Corner]) -> Bool {
  every a in corners { a.x * a.x + a.y * a.y <= 130 * 130 }
}

// This is the shoelace formula, which is positive for a counterclockwise triangle.
spec fn left_turn(a: Corner, b: Corner, c: Corner) -> Int {
  sweep(a, b) + sweep(b, c) + sweep(c, a)
}

// This is positive if the way from a to b goes counterclockwise about the axle.
spec fn sweep(a: Corner, b: Corner) -> Int { a.x * b.y - a.y * b.x }

pub fn Wheel.new(take corners: List<Corner>) -> Wheel fails Fault {
  claim if succeeds { result.corners == corners }

  // A shape is refused only for a fault that it has.
  claim if fails Fault.corner_count { not (3 <= corners.size <= 8) }
  claim if fails Fault.too_large { not fits_ring(corners) }
  claim if fails Fault.dented { not is_convex(corners) }
  claim if fails Fault.off_the_axle { not surrounds_hub(corners) }
  claim if fails Fault.short_side {
    any i in 0..corners.size { not (300 <= side_at(corners, i).milliseconds() <= 2400) }
  }

  if not (fewest_corners <= corners.size <= most_corners) { fail Fault.corner_count }
  if corners.any(is_too_far) { fail Fault.too_large }

  var sides = List<Side>(), holds = List<Hold>()
  for i in 0..corners.size {
    proof convex_has_outer_sides(corners, i)
    if not is_outer_side(corners, i) { fail Fault.dented }
    if not clears_hub(corners, i) { fail Fault.off_the_axle }
    side = side_at(corners, i)
    holds.push(Hold.of(side.milliseconds()) else fail Fault.short_side)
    sides.push(side)
  }

  proof outer_sides_are_convex(corners)
  Wheel { corners, sides, holds }
}

// How far the furthest corner is from the axle.
pub fn Wheel.radius(self) -> F64 {
  @corners.map(corner => corner.point().length()).max() else panic("a wheel has corners")
}

// The two corners that a side joins.
pub fn Wheel.ends(self, side: Size) -> (Point, Point) {
  (@corners[side].point(), after(@corners, side).point())
}

fn after(corners: [Corner], i: Size) -> Corner { corners[(i + 1) % corners.size] }

fn side_at(corners: [Corner], i: Size) -> Side {
  Side(corners[i].point(), after(corners, i).point())
}

fn is_too_far(corner: Corner) -> Bool {
  squared_distance(axle, corner) > largest_radius * largest_radius
}

// Whether all the other corners are on the inner side of this one. That rules out stars as well as
// dents.
fn is_outer_side(corners: [Corner], i: Size) -> Bool {
  proved require 3 <= corners.size and i < corners.size

  claim result == has_on_its_left(corners, i, corners.size)

  proof counts_every_other_corner(corners, i, corners.size)
  (from, to) = (corners[i], after(corners, i))
  corners.count(corner => twice_area(from, to, corner) > 0) == corners.size - 2
}

fn clears_hub(corners: [Corner], i: Size) -> Bool {
  (from, to) = (corners[i], after(corners, i))
  area = twice_area(from, to, axle)
  area > 0 and area * area >= hub_radius * hub_radius * squared_distance(from, to)
}

// This is positive if the three run counterclockwise.
fn twice_area(a: Corner, b: Corner, c: Corner) -> Int {
  (b.x - a.x) * (c.y - a.y) - (b.y - a.y) * (c.x - a.x)
}

fn squared_distance(a: Corner, b: Corner) -> Int {
  (b.x - a.x) * (b.x - a.x) + (b.y - a.y) * (b.y - a.y)
}
