// The shaking that follows a hump. It's only for show, since a Run has already counted the soup.
import ./hump { Hump }
import ./point { Point }

// How many seconds a jolt takes to die away.
const lifetime = 1.5

const gravity = 900.0
const drop_interval = 0.012

// `loss` is the soup that it cost, and `x` is where the cart was.
pub data Jolt { key number: Size, hump: Hump, loss: Int, x: F64, age: F64 = 0.0 }

pub fn Jolt.is_over(self) -> Bool { @age >= lifetime }

// How far the bowl leans, in degrees. A long hump rocks it back first, and a short one forward.
pub fn Jolt.tilt(self) -> F64 {
  strength = 28.0 * (F64(@hump.error()) / 200.0).tanh()
  fading = max(1.0 - @age / lifetime, 0.0)
  -strength * fading * fading * (13.0 * @age).sin()
}

// Where the flying drops are, measured from the middle of the bowl's rim when it was jolted.
pub fn Jolt.drops(self) -> List<Point> {
  count = if @loss == 0 { 0 } else { min(3 + @loss / 3, 30) }
  launched = min(count, 1 + (@age / drop_interval).to_int_clamped(0, count))
  List.filled_by(launched, i => {
    // Multiples of an irrational number are scattered well, and are the same on every frame.
    (across, up) = ((F64(i) * 0.618).floor_mod(1.0), (F64(i) * 0.414).floor_mod(1.0))
    side = if i % 2 == 0 { 1.0 } else { -1.0 }
    flight = @age - F64(i) * drop_interval
    Point {
      x: side * 55.0 + (70.0 + side * (30.0 + 90.0 * across)) * flight,
      y: (110.0 + 200.0 * up) * flight - gravity * flight * flight / 2.0,
    }
  })
}
