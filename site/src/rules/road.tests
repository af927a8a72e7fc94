import math
import random
import ../helpers { square_hump_width }
import ./delivery { deliveries }
import ./wheel { Corner }

fn road_for(wheel: Wheel, presses: [Int]) -> Road {
  var run = Run(wheel.holds, presses.size)
  for press in presses { _ = run.cast(press) }
  Road(wheel, run)
}

// This knows nothing of catenaries. It puts the wheel's corners where the pose says, and checks
// with a ruler that the side lies on the road, and has rolled there without slipping.
fn expect_true_rolling(wheel: Wheel) {
  steps = 400

  road = road_for(wheel, wheel.holds + wheel.holds)
  for number in -2..wheel.holds.size + 1 {
    slab = road.slab(number)
    (from, to) = wheel.ends(number.floor_mod(wheel.corners.size))
    var rolled = 0.0, last_contact = slab.surface(0.0)
    for step in 0..=steps {
      part = F64(step) / F64(steps)
      contact = slab.surface(part)
      rolled += (contact - last_contact).length()
      last_contact = contact

      pose = road.pose(min(contact.x, slab.end() - 1e-9))
      on_side = from + (to - from) * (rolled / (to - from).length())
      expect pose.axle.y.abs() < 1e-9
      expect (pose.axle + on_side.turned(pose.turn) - contact).length() < 0.01
    }

    expect rolled.is_near((to - from).length(), 0.01)
  }
}

test "on a perfect road, each delivery's wheel rolls without slipping and its axle stays level" {
  expect_true_rolling(deliveries[each(0..8)].wheel)
}

// The corners are spread round the axle, since few lists of random corners would make a wheel.
fn wheel_from(seed: u32) -> Wheel {
  var rng = random.new(seed)
  loop {
    count = 3 + rng.below(6)
    corners = List.filled_by(count, i => {
      angle = (F64(i) + rng.float() * 0.8) * math.tau / F64(count)
      corner = Point { x: 30.0 + rng.float() * 100.0, y: 0.0 }.turned(-angle)
      Corner { x: corner.x.to_int_clamped(-130, 130), y: corner.y.to_int_clamped(-130, 130) }
    })

    return Wheel(corners) catch _ { continue }
  }
}

test "on a perfect road, any wheel rolls without slipping and its axle stays level" (seed: u32) {
  expect_true_rolling(wheel_from(seed))
}

test "the road and the wheel's motion have no gaps, however bad the humps are" (
  seed: u32,
  presses: List<u16>,
) {
  road = road_for(wheel_from(seed), presses.map(press => 150 + Int(press) % 2000))
  for i in 1..road.slabs.size {
    (before, after) = (road.slabs[i - 1], road.slabs[i])
    expect (before.surface(1.0) - after.surface(0.0)).length() < 1e-6

    corner = road.wheel.corners[after.hump.side].point()
    expect (corner.turned(before.side.turn(1.0)) - corner.turned(after.side.turn(0.0))).length()
      < 1e-6
  }
}

test "even a millisecond's error moves the axle, up for a long hump and down for a short one" (
  seed: u32,
) {
  wheel = wheel_from(seed)
  expect road_for(wheel, [wheel.holds[0] + 1]).slab(0).axle(0.5).y > 1e-4
  expect road_for(wheel, [wheel.holds[0] - 1]).slab(0).axle(0.5).y < -1e-4
}

test "a square's hump that's a tenth too long lifts the axle by 21% of the hump's height" {
  road = road_for(deliveries[0].wheel, [1100, 1000])
  expect road.slab(0).start.is_near(0.0, 1e-9)
  expect road.pose(0.55 * square_hump_width).axle.y.is_near(0.21 * 29.409, 0.001)
  expect road.pose(1.6 * square_hump_width).axle.y.is_near(0.0, 1e-9)
  expect road.end().is_near(2.1 * square_hump_width, 0.01)
  expect road.expected_end(12).is_near(12.1 * square_hump_width, 0.01)
}

test "even the narrowest humps make a lead-in that's long enough to start on" {
  wheel = Wheel([(-21, -21), (21, -21), (21, 22), (-21, 22)].map(((x, y)) => Corner { x, y }))
  expect wheel.holds == [300, 300, 300, 300]

  // The cart starts 330 before the player's first hump.
  expect road_for(wheel, []).pose(-330.0).axle.y.is_near(0.0, 1e-9)
}
