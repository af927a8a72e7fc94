fn ride_all(edit run: Run) {
  while run.ride() is not none {}
}

test "humps go round the sides in order, whatever they were held for" {
  var run = Run([500, 900, 1300], 5)
  for press in [1300, 200, 900, 500, 500] { expect run.cast(press) }
  expect run.humps.map(hump => hump.side) == [0, 1, 2, 0, 1]
  expect run.humps.map(hump => hump.ideal) == [500, 900, 1300, 500, 900]
  expect not run.cast(1300)
}

test "a tap casts nothing, and an endless press is cut off" {
  var run = Run([1000], 3)
  expect not run.cast(149) and not run.cast(-5)
  expect run.cast(150) and run.cast(Int.max_value())
  expect run.humps.map(hump => hump.held) == [150, 1500]
}

test "soup is spilled when the cart reaches a bad hump, and not before" {
  var run = Run([1000], 2)
  expect run.cast(1100) and run.cast(1000)
  expect run.soup == 500
  _ = run.ride()
  expect run.soup == 480 and not run.is_delivered()
  _ = run.ride()
  expect run.soup == 480 and run.is_delivered()
}

test "an empty bowl ends the trip, even on the last hump" {
  var run = Run([1000], each(2, 9))
  expect run.cast(200) and run.cast(200)
  ride_all(edit run)
  expect run.losses() == [254, 246]
  expect run.is_spilled() and not run.is_delivered() and not run.cast(1000)
}

test "a perfectly timed road delivers a full bowl" (first: Hold, rest: List<Hold>, length: u8) {
  var run = Run([first] + rest, length)
  while run.cast(run.next_hold()) {}
  ride_all(edit run)
  expect run.is_delivered() and run.soup == 500
}

test "a bowl that sets out part full loses no more than it had" {
  var run = Run([1000], 4, soup: 100)
  for press in [1000, 1220, 1220, 1220] { expect run.cast(press) }
  ride_all(edit run)
  expect run.losses() == [0, 60, 40] and run.is_spilled()
}
