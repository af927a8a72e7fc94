pub fn wheel_of(pairs: [(Coordinate, Coordinate)]) -> Wheel {
  Wheel(pairs.map(((x, y)) => Corner { x, y }))
}

test "a square's sides all need the same hold" {
  wheel = wheel_of([(-71, -71), (71, -71), (71, 71), (-71, 71)])
  expect wheel.holds == [1000, 1000, 1000, 1000]
  expect wheel.radius().is_near(100.409, 0.001)
}

test "a rectangle's holds go long and short, starting from the bottom" {
  // These are 100 asinh(1.8) and 180 asinh(5/9), at 8 ms each.
  expect wheel_of([(-90, -50), (90, -50), (90, 50), (-90, 50)]).holds == [1080, 760, 1080, 760]
}

test "shapes that can't roll are refused, with the reason" {
  expect wheel_of([]) fails Fault.corner_count
  expect wheel_of([(-70, -70), (70, -70)]) fails Fault.corner_count
  expect wheel_of([(-70, -70), (70, -70), (0, 131)]) fails Fault.too_large
  expect wheel_of([(-70, -70), (0, -50), (70, -70), (0, 100)]) fails Fault.dented
  expect wheel_of([(-70, -70), (0, -70), (70, -70), (0, 100)]) fails Fault.dented
  expect wheel_of([(-70, -19), (70, -19), (0, 100)]) fails Fault.off_the_axle
  expect wheel_of([(-70, 30), (70, 30), (0, 100)]) fails Fault.off_the_axle
  expect wheel_of([(-70, -70), (70, -70), (10, 100), (-10, 100)]) fails Fault.short_side
}

test "a star, a clockwise wheel and a corner that's given twice all count as dents" {
  expect wheel_of([(0, 100), (-59, -81), (95, 31), (-95, 31), (59, -81)]) fails Fault.dented
  expect wheel_of([(-70, -70), (0, 100), (70, -70)]) fails Fault.dented
  expect wheel_of([(-70, -70), (70, -70), (70, -70), (0, 100)]) fails Fault.dented
}

test "a wheel may touch the ring and the hub, but not cross either" {
  expect wheel_of([(-70, -20), (70, -20), (0, 130)]).corners.size == 3
  expect wheel_of([(-70, -20), (70, -20), (1, 130)]) fails Fault.too_large

  // The second side is on the line 3x + 4y = 100, which is 20 from the axle, and then on one that's
  // 19.8 from it.
  expect wheel_of([(-60, -35), (80, -35), (-60, 70)]).corners.size == 3
  expect wheel_of([(-60, -36), (81, -36), (-59, 69)]) fails Fault.off_the_axle
}
