fn held_for(held: Held) -> Hump { Hump { side: 0, ideal: 1000, held } }

test "each 3 ms past the 40 that are forgiven spills a milliliter, rounded up" {
  expect held_for(1040).spill() == 0 and held_for(960).spill() == 0
  expect held_for(1041).spill() == 1 and held_for(959).spill() == 1
  expect held_for(1100).spill() == 20 and held_for(900).spill() == 20
  expect held_for(1500).spill() == 154
}

test "the verdict says how near a hold was, and on which side it missed" {
  expect held_for(985).verdict() == :perfect and held_for(1015).verdict() == :perfect
  expect held_for(984).verdict() == :close and held_for(1040).verdict() == :close
  expect held_for(959).verdict() == :short and held_for(1041).verdict() == :long
}
