// Changing a wheel by hand, and writing one down for a link. Every shape goes through Wheel.new, so
// none of this can make a wheel that won't roll.
import math { tau }
import ./point { Point }
import ./wheel { Coordinate, Corner, Fault, Wheel, fewest_corners, most_corners }

// A press that's this near a corner takes hold of it.
const corner_reach = 24.0

// The rim is drawn this far past each side.
const rim_reach = 1.5

// What can be taken hold of: one corner, or the whole wheel, which slides over its axle.
pub type Handle = corner(Size) | body

// How far a move got, and what stopped it if that wasn't all the way.
pub data Moved { wheel: Wheel, fault: Fault? }

// A regular polygon, standing on its first side.
pub fn regular(sides: Int) -> Wheel {
  require fewest_corners <= sides <= most_corners

  corners = List.filled_by(sides, i => {
    nearest_corner(Point { x: 0.0, y: -100.0 }.turned((0.5 - F64(i)) * tau / F64(sides)))
  })

  Wheel(corners) catch _ { panic("a regular polygon is a wheel") }
}

// What a press at this point takes hold of, if anything.
pub fn handle_at(wheel: Wheel, point: Point) -> Handle? {
  distances = wheel.corners.map(corner => (corner.point() - point).length())
  nearest = distances.find_where(it => it <= corner_reach and it == distances.min())
  if nearest is some(i) { return :corner(i) }
  for side in 0..wheel.corners.size {
    (from, to) = wheel.ends(side)
    if (point - from).cross(to - from) > rim_reach * (to - from).length() { return none }
  }

  :body
}

// The whole wheel is held by its first corner.
pub fn place_of(wheel: Wheel, handle: Handle) -> Point {
  wheel.corners[if handle is :corner(i) { i } else { 0 }].point()
}

// Takes a handle as near to the target as it can go along a straight line.
pub fn move(wheel: Wheel, handle: Handle, target: Point) -> Moved {
  steps = 32
  start = place_of(wheel, handle)
  var fault: Fault? = none
  for step in reverse 1..=steps {
    offset = (target - start) * (F64(step) / F64(steps))
    moved = Wheel(shifted(wheel.corners, handle, offset)) catch refusal {
      fault = refusal
      continue
    }

    return Moved { wheel: moved, fault }
  }

  Moved { wheel, fault }
}

fn shifted(corners: [Corner], handle: Handle, offset: Point) -> List<Corner> {
  // The offset is rounded first, so that every corner of a sliding wheel moves by the same amount.
  step = nearest_corner(offset).point()
  List.filled_by(corners.size, i => {
    is_held = handle == :body or handle == :corner(i)
    if is_held { nearest_corner(corners[i].point() + step) } else { corners[i] }
  })
}

pub fn nearest_corner(point: Point) -> Corner {
  Corner {
    x: point.x.round().to_int_clamped(-1000, 1000),
    y: point.y.round().to_int_clamped(-1000, 1000),
  }
}

// A wheel's code is its corners, as in "-50.-40_60.-40_0.90".
pub fn code_of(wheel: Wheel) -> Text {
  wheel.corners.map(corner => "{corner.x}.{corner.y}").join("_")
}

pub fn from_code(code: Str) -> Wheel? {
  var corners = List<Corner>()
  for pair in code.split('_') {
    (x, y) = pair.cut('.')
    corners.push(Corner { x: try read_coordinate(x), y: try read_coordinate(try y) })
  }

  Wheel(corners) catch _ { return none }
}

fn read_coordinate(text: Str) -> Coordinate? { Coordinate.of(try text.to_int()) }
