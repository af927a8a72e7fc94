// What's being played, which is one trip by itself or a lunch rush. Each event goes to its rules.
import time { Date }
import ./cart { Cart, rush_speed }
import ./hump { Hump }
import ./lead { full_lead }
import ./run { Run }
import ./rush { Rush }
import ./rush_bests { Score }
import ./score { Ending }
import ./trip { Grip, Trip }

pub type Game = ordinary(Trip) | lunch(Rush)

// A trip is `paving` until it has ended, and the others are a rush's. That's `waiting` for a leg's
// first press, and `racing` while its lead runs. Once a leg is paved the cart is `between_legs`, or
// after the last one `arriving` at the diner's table.
pub type Stage = paving | waiting | racing | paused | between_legs | arriving | ended(Ending)

pub fn Game.stage(self, time: F64) -> Stage {
  // The bowl is never said to be empty, or served, before the cart has ridden that far.
  claim (result == :ended(:empty_bowl)) == (@trip().run.soup == 0)
  claim if result == :ended(:served) { @trip().run.is_delivered() }

  match self {
    :ordinary(trip) => trip_stage(trip.run)
    :lunch(rush) => rush_stage(rush, time)
  }
}

fn trip_stage(run: Run) -> Stage {
  if run.is_spilled() { return :ended(:empty_bowl) }
  if run.is_delivered() { :ended(:served) } else { :paving }
}

fn rush_stage(rush: Rush, time: F64) -> Stage {
  // If the lead runs out with the hump that empties the bowl still ahead, the cart races on to it.
  if rush.ending(time) is some(ending) and (ending != :empty_bowl or rush.trip.run.is_spilled()) {
    return :ended(ending)
  }

  match rush.lead.phase {
    :waiting => :waiting
    :running | :spent => :racing
    :paused => :paused
    :stopped => if rush.is_last_leg() { :arriving } else { :between_legs }
  }
}

// A score that the player can no longer change, and what it's saved under.
pub type Settled = delivery(id: Text, soup: Int) | rush(date: Date, score: Score)

// Only events settle a score, unless the caller is sure that no release from before some later time
// is still on its way. In a rush, the latest event that matters is the one that set the lead.
pub fn Game.settled(self, sure_until: F64?) -> Settled? {
  match self {
    :ordinary(trip) => trip.run.soup_to_deliver().map(soup => :delivery(trip.delivery.id(), soup))
    :lunch(rush) => :rush(rush.date, try rush.settled_score(sure_until else rush.lead.since))
  }
}

// The same trip, or the same date's rush, from its start.
pub fn Game.again(self) -> Game {
  match self {
    :ordinary(trip) => :ordinary(Trip(trip.delivery))
    :lunch(rush) => :lunch(Rush(rush.date))
  }
}

// Where the cart sets out from. In a rush, that's a full lead from the road's end.
pub fn Game.starting_cart(self) -> Cart {
  match self {
    :ordinary(_) => Cart { x: -330.0 }
    :lunch(_) => Cart { x: -rush_speed * F64(full_lead) / 1000.0 }
  }
}

pub fn Game.legs(self) -> List<Run> {
  match self {
    :ordinary(trip) => [trip.run]
    :lunch(rush) => rush.runs()
  }
}

pub fn Game.trip(self) -> Trip {
  match self {
    :ordinary(trip) => trip
    :lunch(rush) => rush.trip
  }
}

pub fn Game.rush(self) -> Rush? {
  if self is :lunch(rush) { rush } else { none }
}

pub fn Game.is_pouring(self, time: F64) -> Bool {
  match self {
    :ordinary(trip) => trip.pour is not none
    :lunch(rush) => rush.is_pouring(time)
  }
}

pub fn Game.press(edit self, grip: Grip, time: F64) -> Bool {
  match edit self {
    :ordinary(trip) => trip.press(grip, time)
    :lunch(rush) => rush.press(grip, time)
  }
}

pub fn Game.release(edit self, grip: Grip, time: F64) -> List<Hump> {
  match edit self {
    :ordinary(trip) => trip.release(grip, time)
    :lunch(rush) => rush.release(grip, time)
  }
}

pub fn Game.interrupt(edit self, time: F64) {
  match edit self {
    :ordinary(trip) => trip.interrupt()
    :lunch(rush) => rush.interrupt(time)
  }
}

pub fn Game.drop_following(edit self) {
  match edit self {
    :ordinary(trip) => trip.drop_following()
    :lunch(rush) => rush.drop_following()
  }
}

pub fn Game.ride(edit self) -> Hump? {
  match edit self {
    :ordinary(trip) => trip.ride()
    :lunch(rush) => rush.ride()
  }
}

// A trip has no lead to stop, since its cart waits anyway.
pub fn Game.pause(edit self, time: F64) {
  if edit self is :lunch(rush) { rush.pause(time) }
}

// Only a rush is ever between legs.
pub fn Game.change_wheel(edit self, time: F64) {
  if edit self is :lunch(rush) { rush.change_wheel(time) }
}
