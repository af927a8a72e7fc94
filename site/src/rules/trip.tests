import ./delivery { deliveries }

// The wedge's sides need 1060, 890 and 710 ms.
fn wedge_held_from(time: F64) -> Trip {
  var trip = Trip(deliveries[4])
  expect trip.press(:key(" "), time)
  trip
}

test "a hold is timed to the nearest millisecond, however long the page has been open" {
  started = each(0.0, 1234.5, 3.0e10)
  trip = wedge_held_from(started)
  expect trip.held_at(started + 1059.4) == 1059 and trip.held_at(started + 1059.6) == 1060
  expect trip.held_at(started + 1.0e9) == 1590
}

test "a frame can be stamped earlier than the press that it follows" {
  var trip = wedge_held_from(500.0)
  expect trip.held_at(490.0) == 0
  expect trip.release(490.0) is none and trip.run.humps.is_empty()
}

test "a pour is held only by the key or finger that opened it" {
  var trip = wedge_held_from(0.0)
  expect not trip.press(:pointer(1), 300.0)
  expect trip.is_held_by(:key(" "))
  expect not trip.is_held_by(:key("Enter")) and not trip.is_held_by(:pointer(1))
  expect trip.release(1060.0) == Hump { side: 0, ideal: 1060, held: 1060 }
  expect not trip.is_held_by(:key(" "))
}
