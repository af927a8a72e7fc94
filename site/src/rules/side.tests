fn side_of(x1: F64, y1: F64, x2: F64, y2: F64) -> Side {
  Side(Point { x: x1, y: y1 }, Point { x: x2, y: y2 })
}

test "a square's hump is the textbook one, 2 asinh(1) half-sides wide" {
  side = side_of(-100.0, -100.0, 100.0, -100.0)
  expect side.width.is_near(176.2747, 0.0001)
  expect side.milliseconds() == 1410
  expect side.depth(0.5).is_near(100.0, 1e-9)
  expect side.depth(0.0).is_near(141.4214, 0.0001) and side.depth(1.0).is_near(141.4214, 0.0001)
  expect side.bulge(0.5).is_near(41.4214, 0.0001)
  expect side.turn(0.0).to_degrees().is_near(-45.0, 1e-9) and side.turn(0.5).is_near(0.0, 1e-9)
}

test "sides of the same length need different humps if they sit differently by the axle" {
  centered = side_of(-60.0, -50.0, 60.0, -50.0)
  further = side_of(-60.0, -90.0, 60.0, -90.0)
  shifted = side_of(0.0, -50.0, 120.0, -50.0)

  // These are 100 asinh(1.2), 180 asinh(2/3) and 50 asinh(2.4), at 8 ms each.
  expect [centered, further, shifted].map(side => side.milliseconds()) == [810, 900, 640]
  expect shifted.depth(0.0).is_near(50.0, 1e-9) and shifted.depth(1.0).is_near(130.0, 1e-9)
}
