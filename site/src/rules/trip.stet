// The delivery that's under way, and the way from a press to a hump. Times are those of events and
// frames, in milliseconds, so a hold is measured from the press to the release however slowly the
// page is drawn.
import ./delivery { Delivery }
import ./hump { Held, Hump, longest_hold }
import ./run { Bowlful, Run, full_bowl }

// What's holding the pour open. Only the same key or finger can end it.
pub type Grip = key(Text) | pointer(Int)

pub data Pour { grip: Grip, started: F64 }

pub type Trip { pub readonly delivery: Delivery, pub readonly run: Run, pub readonly pour: Pour? }
  // The run is for the delivery's own wheel, and goes round it as often as the delivery says.
  claim @run.holds == @delivery.wheel.holds
  claim @run.length == @delivery.turns * @delivery.wheel.corners.size
  // The paver never pours past the end of the road, or for an empty bowl.
  claim if @pour is not none { @run.humps.size < @run.length and @run.soup > 0 }

// The hold that the wheel's next side needs.
spec fn Trip.ideal(self) -> Int {
  @delivery.wheel.holds[@run.humps.size % @delivery.wheel.corners.size]
}

pub fn Trip.new(take delivery: Delivery, soup: Bowlful = full_bowl) -> Trip {
  claim identical(result.delivery, delivery) and result.run.humps.is_empty() and result.pour is none
  claim result.run.soup == soup

  run = delivery.start(soup: soup)
  Trip { delivery, run, pour: none }
}

// How long the next hump can go on growing.
pub fn Trip.longest_pour(self) -> Held {
  claim result == @ideal() * 3 / 2

  longest_hold(@run.next_hold())
}

// Opens a pour, and returns whether it did.
pub fn Trip.press(edit self, grip: Grip, time: F64) -> Bool {
  claim result == old (@pour is none and @run.humps.size < @run.length and @run.soup > 0)
  claim identical(
    self,
    if result { Trip { ..old self, pour: Pour { grip, started: time } } } else { old self },
  )

  if @pour is not none or not @run.can_cast() { return false }
  @pour = Pour { grip, started: time }
  true
}

// How long the pour has gone on by this time, or none if there's no pour.
pub fn Trip.held_at(self, time: F64) -> Held? {
  claim (result is none) == (@pour is none)
  claim if result is some(held) and @pour is some(pour) {
    is_timed(held, time - pour.started, @ideal() * 3 / 2)
  }

  // The paver never cuts off a hold that could still be a good one.
  claim if result is some(held)
      and @pour is some(pour)
      and time - pour.started <= F64(@ideal() + 40) {
    held < @longest_pour()
  }

  pour = try @pour
  whole_milliseconds(time - pour.started, @longest_pour())
}

pub fn whole_milliseconds(elapsed: F64, longest: Held) -> Held {
  claim is_timed(result, elapsed, longest)
  claim every whole: Held {
    if elapsed == F64(whole) and whole <= longest { result == whole }
  }

  Held(elapsed.round().to_int_clamped(0, longest))
}

// A hold is the time that went by, to the nearest millisecond, up to the longest that's allowed.
// The extra thousandth is for the claim's own rounding.
spec fn is_timed(held: Int, elapsed: F64, longest: Int) -> Bool {
  0 <= held <= longest
    and (if elapsed <= 0.0 { held == 0 })
    and (if 0.0 <= elapsed <= F64(longest) { (F64(held) - elapsed).abs() <= 0.501 })
    and (if elapsed >= F64(longest) { held == longest })
}

pub fn Trip.is_held_by(self, grip: Grip) -> Bool { @pour?.grip == grip }

// Closes the pour, and returns the hump that it cast. A tap casts none.
pub fn Trip.release(edit self, time: F64) -> Hump? {
  spec held = old @held_at(time)
  claim (result is not none) == ((held else 0) >= 150)
  claim if result is some(hump) {
    hump.held == held and hump.ideal == old @ideal() and @run.humps == old @run.humps + [hump]
  } else {
    identical(@run, old @run)
  }

  claim @pour is none and identical(@delivery, old @delivery)
  claim @run.ridden == old @run.ridden and @run.soup == old @run.soup
  claim @run.length == old @run.length and @run.starting_soup == old @run.starting_soup

  // Whoever lets go within 40 ms of the hold that the wheel asks for gets a hump, and loses no
  // soup.
  claim if old @pour is some(pour)
      and F64(old @ideal() - 40) <= time - pour.started <= F64(old @ideal() + 40) {
    result is some(hump) and hump.spill() == 0
  }

  // A hold of exactly the ideal makes the ideal hump.
  claim if old @pour is some(pour) and time - pour.started == F64(old @run.next_hold()) {
    result is some(hump) and hump.held == hump.ideal
  }

  press = try @held_at(time)
  @pour = none
  if @run.cast(press) { @run.humps[@run.humps.size - 1] } else { none }
}

// Closes the pour without casting anything.
pub fn Trip.interrupt(edit self) {
  claim identical(self, Trip { ..old self, pour: none })

  @pour = none
}

// Rolls the cart onto the next hump, and returns that hump.
pub fn Trip.ride(edit self) -> Hump? {
  claim (result is none) == old (@run.ridden == @run.humps.size or @run.soup == 0)
  claim @run.ridden == old @run.ridden + Int(result is not none)
  claim if result is some(hump) { hump == @run.humps[old @run.ridden] }
  claim @run.humps == old @run.humps and identical(@delivery, old @delivery)

  // A spill doesn't disturb the next hold, unless it empties the bowl.
  claim if @run.soup > 0 { identical(@pour, old @pour) }

  hump = @run.ride()
  if @run.is_spilled() { @pour = none }
  hump
}
