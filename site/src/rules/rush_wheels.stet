// The wheels of a date's lunch rush. Friends compare their rushes, and bests are saved by date, so
// any change to how these are drawn changes every rush that has been played.
import math { tau }
import random { Rng }
import time { Date }
import ./delivery { deliveries }
import ./design { nearest_corner }
import ./hump { Hold }
import ./point { Point }
import ./wheel { Corner, Wheel }

const shortest_fair_hold = 500
const longest_fair_hold = 1400
const least_difference = 50

pub fn wheels_for(date: Date) -> List<Wheel> {
  claim result.size == 6
  claim identical(result[0], deliveries[0].wheel) and identical(result[1], deliveries[2].wheel)
  claim every leg in 2..6 {
    result[leg].corners.size == leg + 1 and suits_a_rush(result[leg])
  }

  [
    deliveries[0].wheel,
    deliveries[2].wheel,
    new_wheel(date, 3),
    new_wheel(date, 4),
    new_wheel(date, 5),
    new_wheel(date, 6),
  ]
}

spec fn suits_a_rush(wheel: Wheel) -> Bool {
  every i, hold in wheel.holds {
    500 <= hold <= 1400 and (every j in 0..i { (hold - wheel.holds[j]).abs() >= 50 })
  }
}

// Draws shapes until one will do.
fn new_wheel(date: Date, sides: Size) -> Wheel {
  claim result.corners.size == sides and suits_a_rush(result)

  var rng = random.stream(date.day_number(), sides)
  loop {
    wheel = Wheel(random_corners(edit rng, sides)) catch _ { continue }
    if are_fair(wheel.holds) { return wheel }
  }
}

// Each corner is a regular polygon's, moved round by up to 0.3 of a side, and in or out.
fn random_corners(edit rng: Rng, sides: Size) -> List<Corner> {
  claim result.size == sides

  var corners = List<Corner>()
  for i in 0..sides {
    place = 0.5 - F64(i) + F64(rng.below(61) - 30) / 100.0
    radius = F64(70 + rng.below(56))
    corners.push(nearest_corner(Point { x: 0.0, y: -radius }.turned(place * tau / F64(sides))))
  }

  corners
}

fn are_fair(holds: [Hold]) -> Bool {
  for i, hold in holds {
    if hold < shortest_fair_hold or hold > longest_fair_hold { return false }
    if holds[..i].any(other => (hold - other).abs() < least_difference) { return false }
  }

  true
}
