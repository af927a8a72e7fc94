test "there's a regular wheel for each number of sides" {
  sides = each(3..=8)
  expect regular(sides).corners.size == sides
  expect code_of(regular(4)) == "-71.-71_71.-71_71.71_-71.71"
}

test "a press takes a corner from 24 away, and the wheel up to the outside of its rim" {
  (x, y, expected): (F64, F64, Handle?) = each(
    (95.0, 71.0, Handle.corner(2)),
    (95.1, 71.0, none),
    (47.0, 71.0, Handle.corner(2)),
    (46.9, 71.0, Handle.body),
    (0.0, 0.0, Handle.body),
    (0.0, -72.5, Handle.body),
    (0.0, -72.6, none),
    (-72.6, 0.0, none),
  )
  expect handle_at(regular(4), Point { x, y }) == expected
}

test "a corner goes where it's taken, and the others stay" {
  moved = move(regular(4), :corner(2), Point { x: 40.2, y: 89.7 })
  expect code_of(moved.wheel) == "-71.-71_71.-71_40.90_-71.71" and moved.fault is none
}

test "sliding the wheel moves every corner alike" {
  moved = move(regular(4), :body, Point { x: -60.5, y: -71.0 })
  expect code_of(moved.wheel) == "-60.-71_82.-71_82.71_-60.71"
}

test "a corner stops at the ring, or short of a dent, and says which" {
  outward = move(regular(4), :corner(2), Point { x: 103.0, y: 103.0 })
  expect outward.wheel.corners[2] == Corner { x: 91, y: 91 } and outward.fault == :too_large
  inward = move(regular(6), :corner(2), Point { x: 36.0, y: 0.0 })
  expect inward.wheel.corners[2] == Corner { x: 52, y: 0 } and inward.fault == :dented
}

test "any wheel that moves can make comes back from its code" (moves: List<(u8, i8, i8)>) {
  var wheel = regular(3 + moves.size % 6)
  for (grabbed, x, y) in moves {
    handle: Handle = if grabbed % 4 == 0 {
      :body
    } else {
      :corner(Int(grabbed) % wheel.corners.size)
    }

    wheel = move(wheel, handle, Point { x: F64(x), y: F64(y) }).wheel
  }

  expect from_code(code_of(wheel))?.corners == wheel.corners
}

test "a code that isn't a wheel is refused" {
  code = each(
    "",
    "_",
    "1.2",
    "-70.-70_70.-70_0",
    "-70.-70_70.-70_0.x",
    "-70.-70_70.-70_0.99999",
    "0.90_70.-70_-70.-70",
  )
  expect from_code(code) is none
}
