// What's being played, which is one trip by itself or a lunch rush. Each event goes to its rules.
import ./hump { Hump }
import ./rush { Rush }
import ./trip { Grip, Trip }

pub type Game = ordinary(Trip) | lunch(Rush)

pub fn Game.trip(self) -> Trip {
  match self {
    :ordinary(trip) => trip
    :lunch(rush) => rush.trip
  }
}

pub fn Game.rush(self) -> Rush? {
  if self is :lunch(rush) { rush } else { none }
}

pub fn Game.is_pouring(self, time: F64) -> Bool {
  match self {
    :ordinary(trip) => trip.pour is not none
    :lunch(rush) => rush.is_pouring(time)
  }
}

pub fn Game.press(edit self, grip: Grip, time: F64) -> Bool {
  match edit self {
    :ordinary(trip) => trip.press(grip, time)
    :lunch(rush) => rush.press(grip, time)
  }
}

pub fn Game.release(edit self, grip: Grip, time: F64) -> List<Hump> {
  match edit self {
    :ordinary(trip) => trip.release(grip, time)
    :lunch(rush) => rush.release(grip, time)
  }
}

pub fn Game.interrupt(edit self, time: F64) {
  match edit self {
    :ordinary(trip) => trip.interrupt()
    :lunch(rush) => rush.interrupt(time)
  }
}

pub fn Game.drop_following(edit self) {
  match edit self {
    :ordinary(trip) => trip.drop_following()
    :lunch(rush) => rush.drop_following()
  }
}

pub fn Game.ride(edit self) -> Hump? {
  match edit self {
    :ordinary(trip) => trip.ride()
    :lunch(rush) => rush.ride()
  }
}
