fn jolt_after(held: Int, age: F64) -> Jolt {
  hump = Hump { side: 0, ideal: 1000, held }
  Jolt { number: 0, hump, loss: hump.spill(), x: 0.0, age }
}

test "every error tilts the bowl, and a larger one tilts it further" {
  tilts = [1000, 1001, 1040, 1200, 1500].map(held => jolt_after(held, 0.1).tilt().abs())
  expect tilts[0] == 0.0
  for i in 1..tilts.size { expect tilts[i] > tilts[i - 1] }
}

test "the bowl is level again once the jolt is over" {
  jolt = jolt_after(1500, 1.5)
  expect jolt.is_over() and jolt.tilt() == 0.0
}

test "drops fly only if soup was lost" {
  expect jolt_after(1040, 0.2).drops().is_empty()
  expect jolt_after(1041, 0.2).drops().size == 3
}
