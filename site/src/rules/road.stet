// The road that a run's humps make, and where a wheel sits on it. The road's own x starts at the
// player's first hump, and its y is 0 at the height where the axle ought to stay.
import ./hump { Held, Hump }
import ./point { Point }
import ./run { Run }
import ./side { Side }
import ./wheel { Wheel }

// This many perfect humps are already laid, for the cart to roll in on.
pub const lead_in = 18

// A hump in its place on the road. The player's humps are numbered from 0, and the lead-in's are
// negative.
pub data Slab { key number: Int, hump: Hump, side: Side, start: F64 }

fn Slab.stretch(self) -> F64 { F64(@hump.held) / F64(@hump.ideal) }
pub fn Slab.width(self) -> F64 { @side.width * @stretch() }
pub fn Slab.end(self) -> F64 { @start + @width() }
pub fn Slab.middle(self) -> F64 { @start + @width() / 2.0 }
pub fn Slab.part_at(self, x: F64) -> F64 { ((x - @start) / @width()).clamp(0.0, 1.0) }

// A hump that's held too long comes out both wider and steeper, and one that's cut short is narrow
// and flat. Its ends stay at the depth of the wheel's corners, so it always joins its neighbors.
pub fn Slab.surface(self, part: F64) -> Point {
  swelling = (@stretch() * @stretch() - 1.0) * @side.bulge(part)
  Point { x: @start + part * @width(), y: swelling - @side.depth(part) }
}

// The side skids as much as it has to, to cross its own hump from corner to corner. So the axle
// stays above the point of contact, and is lifted by whatever the hump has too much.
pub fn Slab.axle(self, part: F64) -> Point {
  @surface(part) + Point { x: 0.0, y: @side.depth(part) }
}

// Where the axle is, and how far the wheel has turned clockwise, in radians.
pub data Pose { axle: Point, turn: F64 }

pub type Road { pub readonly wheel: Wheel, pub readonly slabs: List<Slab> }
  // From the first of the lead-in to the last that was cast, the slabs go round the wheel's sides
  // in order, and each is shaped from its own side.
  claim every i, slab in @slabs { slab.number == i - lead_in and is_for_its_side(slab, @wheel) }

spec fn is_for_its_side(slab: Slab, wheel: Wheel) -> Bool {
  slab.hump.side == slab.number.floor_mod(wheel.corners.size)
    and slab.hump.ideal == wheel.holds[slab.hump.side]
    and identical(slab.side, wheel.sides[slab.hump.side])
}

// The road of a run that was made for this wheel.
pub fn Road.new(take wheel: Wheel, run: Run) -> Road {
  proved require run.holds == wheel.holds

  claim identical(result.wheel, wheel) and result.slabs.size == lead_in + run.humps.size

  // Each slab has the side, the ideal hold and the actual hold of the hump that was judged.
  claim every i, hump in run.humps { result.slabs[lead_in + i].hump == hump }
  claim every i in 0..lead_in { result.slabs[i].hump.held == result.slabs[i].hump.ideal }

  var road = Road { wheel, slabs: [] }
  for _ in 0..lead_in { road.slabs.push(road.next_ideal()) }
  lead_in_width = road.end()
  for edit slab in road.slabs { slab.start -= lead_in_width }
  for hump in run.humps { road.slabs.push(road.next_held_for(hump.held)) }
  road
}

pub fn Road.end(self) -> F64 { @slabs.last()?.end() else 0.0 }

// The hump that ought to be cast next.
pub fn Road.next_ideal(self) -> Slab {
  claim result.number == @slabs.size - lead_in and is_for_its_side(result, @wheel)
  claim result.hump.held == result.hump.ideal

  number = @slabs.size - lead_in
  side = number.floor_mod(@wheel.sides.size)
  ideal = @wheel.holds[side]
  Slab { number, hump: Hump { side, ideal, held: ideal }, side: @wheel.sides[side], start: @end() }
}

// The next hump as it would be after a hold of this length.
pub fn Road.next_held_for(self, held: Held) -> Slab {
  claim result.number == @slabs.size - lead_in and is_for_its_side(result, @wheel)
  claim result.hump.held == held

  ideal = @next_ideal()
  Slab { ..ideal, hump: Hump { ..ideal.hump, held } }
}

pub fn Road.slab(self, number: Int) -> Slab {
  claim result.number == number and identical(result, @slabs[lead_in + number])

  @slabs[number + lead_in]
}

// Where the wheel is when its axle has come this far along the road.
pub fn Road.pose(self, x: F64) -> Pose {
  slab = @slabs.last_where(it => it.start <= x) else panic("the wheel is on the road")
  part = slab.part_at(x)
  Pose { axle: slab.axle(part), turn: slab.side.turn(part) }
}

// Where the road will end if the rest of its humps are perfect.
pub fn Road.expected_end(self, length: Int) -> F64 {
  var end = @end()
  for number in @slabs.size - lead_in..length {
    end += @wheel.sides[number % @wheel.sides.size].width
  }

  end
}
