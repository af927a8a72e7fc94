import ./delivery { deliveries }

// The wedge's sides need 1060, 890 and 710 ms.
fn wedge_held_from(time: F64) -> Trip {
  var trip = Trip(deliveries[4])
  expect trip.press(:key(" "), time)
  trip
}

test "a hold is timed to the nearest millisecond, however long the page has been open" {
  started = each(0.0, 1234.5, 3.0e10)
  trip = wedge_held_from(started)
  expect trip.held_at(started + 1059.4) == 1059 and trip.held_at(started + 1059.6) == 1060
  expect trip.held_at(started + 1.0e9) == 1590
}

test "a frame can be stamped earlier than the press that it follows" {
  var trip = wedge_held_from(500.0)
  expect trip.held_at(490.0) == 0
  expect trip.release(:key(" "), 490.0).is_empty() and trip.run.humps.is_empty()
}

test "a pour is held only by the key or finger that opened it" {
  var trip = wedge_held_from(0.0)
  expect trip.press(:pointer(1), 300.0) and not trip.press(:key("Enter"), 400.0)
  expect trip.is_held_by(:key(" "))
  expect not trip.is_held_by(:key("Enter")) and not trip.is_held_by(:pointer(1))
  expect trip.release(:key("Enter"), 900.0).is_empty()
  expect trip.release(:key(" "), 1060.0) == [Hump { side: 0, ideal: 1060, held: 1060 }]
  expect not trip.is_held_by(:key(" ")) and trip.is_held_by(:pointer(1))
}

test "a key whose release was never reported can't follow itself" {
  var trip = wedge_held_from(0.0)
  expect not trip.press(:key(" "), 300.0) and trip.following is none
}

test "a second hold that ends first keeps its length, through another press by the same finger" {
  var trip = wedge_held_from(0.0)
  expect trip.press(:pointer(1), 50.0) and trip.release(:pointer(1), 940.0).is_empty()
  expect not trip.press(:pointer(1), 950.0) and trip.release(:pointer(1), 1000.0).is_empty()
  expect trip.release(:key(" "), 1060.0)
    == [Hump { side: 0, ideal: 1060, held: 1060 }, Hump { side: 1, ideal: 890, held: 890 }]
  expect trip.pour is none
}

test "a second hold of under 150 ms makes way for another" {
  (ended, is_tap) = each((249.4, true), (249.6, false))
  var trip = wedge_held_from(0.0)
  expect trip.press(:pointer(1), 100.0) and trip.release(:pointer(1), ended).is_empty()
  expect trip.press(:pointer(2), 1000.0) == is_tap
  expect trip.release(:key(" "), 1060.0).size == if is_tap { 1 } else { 2 }
}

test "if the first hold is a tap, the second pours that side's hump" {
  var trip = wedge_held_from(0.0)
  expect trip.press(:pointer(1), 50.0) and trip.release(:key(" "), 100.0).is_empty()
  expect trip.release(:pointer(1), 1110.0) == [Hump { side: 0, ideal: 1060, held: 1060 }]
}
