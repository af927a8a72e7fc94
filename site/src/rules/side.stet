// The geometry of one straight side of a wheel, and of the hump that it would like to roll on.
//
// A wheel rolls without slipping, and with its axle level, only if the point that touches the road
// is always straight below the axle. For a side whose line is d from the axle, that makes the road
// the catenary y = -d cosh(x / d). The side's length and its place along that line decide which
// piece of the catenary it needs.
//
// A `part` below says how far across the hump the axle is, from 0 to 1.
import ./point { Point }

// The paver casts a unit of road in this many milliseconds.
const pace = 8.0

pub type Side {
  // How far the side's line is from the axle.
  distance: F64,
  // The side's direction, in radians.
  heading: F64,
  // Where the hump starts, measured from the crest of the catenary.
  start: F64,
  pub readonly width: F64,
}

// The axle is at the origin, and has to be on the left of the way from one corner to the other.
pub fn Side.new(from: Point, to: Point) -> Side {
  direction = (to - from) / (to - from).length()
  distance = from.cross(direction)
  start = distance * (from.dot(direction) / distance).asinh()
  end = distance * (to.dot(direction) / distance).asinh()
  Side { distance, heading: direction.y.atan2(direction.x), start, width: end - start }
}

// How long the ideal hump takes to cast, to the nearest hundredth of a second that the page shows.
pub fn Side.milliseconds(self) -> Int {
  (@width * pace / 10.0).round().to_int_clamped(0, 1_000_000) * 10
}

// How far below the axle the ideal road is.
pub fn Side.depth(self, part: F64) -> F64 { @distance * @phase(part).cosh() }

// How far the ideal hump rises above the straight line between its two ends.
pub fn Side.bulge(self, part: F64) -> F64 {
  @depth(0.0) * (1.0 - part) + @depth(1.0) * part - @depth(part)
}

// How far the wheel has turned clockwise, in radians, when this side lies along the ideal road.
pub fn Side.turn(self, part: F64) -> F64 { @heading + @phase(part).sinh().atan() }

fn Side.phase(self, part: F64) -> F64 { (@start + part * @width) / @distance }
