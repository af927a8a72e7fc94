// Why the check in Wheel.new, which goes side by side, passes exactly the shapes that are convex.
part of wheel

spec fn following(corners: [Corner], i: Int) -> Int {
  if i == corners.size - 1 { 0 } else { i + 1 }
}

// Whether the first `count` corners are all on a side's left, apart from its own two ends.
spec fn has_on_its_left(corners: [Corner], side: Size, count: Int) -> Bool {
  next = following(corners, side)
  every j in 0..count {
    j == side or j == next or left_turn(corners[side], corners[next], corners[j]) > 0
  }
}

// A side's own ends are never counted, so the count is full only if every other corner is.
proof fn counts_every_other_corner(corners: [Corner], side: Size, count: Size) {
  require 3 <= corners.size and side < corners.size and count <= corners.size

  next = following(corners, side)
  counted = corners[..count].count(corner => twice_area(corners[side], corners[next], corner) > 0)
  others = count - Int(side < count) - Int(next < count)
  claim counted <= others and (counted == others) == has_on_its_left(corners, side, count)

  if count > 0 { counts_every_other_corner(corners, side, count - 1) }
}

proof fn convex_has_outer_sides(corners: [Corner], side: Size) {
  require 3 <= corners.size and side < corners.size

  claim if is_convex(corners) { has_on_its_left(corners, side, corners.size) }
}

proof fn outer_sides_are_convex(corners: [Corner]) {
  require 3 <= corners.size
  require every side in 0..corners.size { has_on_its_left(corners, side, corners.size) }

  claim is_convex(corners)

  prove every k in 0..corners.size {
    every j in 0..k {
      every i in 0..j { left_turn(corners[i], corners[j], corners[k]) > 0 }
    }
  } by {
    fans_out(corners, i, j, k)
  }
}

// Seen from corner i, each later corner is to the left of the one before it, and they're all within
// half a turn of the first. So each is to the left of all those before it.
proof fn fans_out(corners: [Corner], i: Int, j: Int, k: Int) {
  require 0 <= i < j < k < corners.size
  require every side in 0..corners.size { has_on_its_left(corners, side, corners.size) }

  claim left_turn(corners[i], corners[j], corners[k]) > 0

  if i + 1 < j < k - 1 {
    fans_out(corners, i, j, k - 1)
    left_is_transitive(corners[i], corners[i + 1], corners[j], corners[k - 1], corners[k])
  }
}

proof fn left_is_transitive(eye: Corner, first: Corner, a: Corner, b: Corner, c: Corner) {
  require left_turn(eye, first, a) > 0, left_turn(eye, first, b) > 0, left_turn(eye, first, c) > 0
  require left_turn(eye, a, b) > 0, left_turn(eye, b, c) > 0

  claim left_turn(eye, a, c) > 0

  // This is the Plücker relation among four directions in a plane.
  prove left_turn(eye, first, b) * left_turn(eye, a, c)
    == left_turn(eye, first, a) * left_turn(eye, b, c)
      + left_turn(eye, first, c) * left_turn(eye, a, b)
}
