// The delivery that's under way, and the way from a press to a hump. Times are those of events and
// frames, in milliseconds, so a hold is measured from the press to the release however slowly the
// page is drawn.
import ./delivery { Delivery }
import ./hump { Held, Hump, longest_hold }
import ./run { Bowlful, Run, full_bowl, shortest_press }

// What's holding the pour open. Only the same key or finger can end it.
pub type Grip = key(Text) | pointer(Int)

pub data Pour { grip: Grip, started: F64 }

// A hold that began during a pour, and is for the hump after it. It may be let go before its turn.
pub data Following { pour: Pour, ended: F64? = none }

pub type Trip {
  pub readonly delivery: Delivery,
  pub readonly run: Run,
  pub readonly pour: Pour?,
  pub readonly following: Following?,
}
  // The run is for the delivery's own wheel, and goes round it as often as the delivery says.
  claim @run.holds == @delivery.wheel.holds
  claim @run.length == @delivery.turns * @delivery.wheel.corners.size
  // The paver never pours past the end of the road, or for an empty bowl.
  claim if @pour is not none { @run.humps.size < @run.length and @run.soup > 0 }
  // A second hold always waits behind a pour, and is another key's or finger's.
  claim if @following is some(next) { @pour is some(pour) and pour.grip != next.pour.grip }

// The hold that the wheel's next side needs.
spec fn Trip.ideal(self) -> Int {
  @delivery.wheel.holds[@run.humps.size % @delivery.wheel.corners.size]
}

pub fn Trip.new(take delivery: Delivery, soup: Bowlful = full_bowl) -> Trip {
  claim identical(result.delivery, delivery) and result.run.humps.is_empty() and result.pour is none
  claim result.run.soup == soup

  run = delivery.start(soup: soup)
  Trip { delivery, run, pour: none, following: none }
}

// How long the next hump can go on growing.
pub fn Trip.longest_pour(self) -> Held {
  claim result == @ideal() * 3 / 2

  longest_hold(@run.next_hold())
}

// Opens a pour, or during one the hold for the following hump, and returns whether it did.
pub fn Trip.press(edit self, grip: Grip, time: F64) -> Bool {
  claim result
    == old (@following is none
      and @pour?.grip != grip
      and @run.humps.size < @run.length
      and @run.soup > 0)
  claim if not result { identical(self, old self) }
  claim if result and old @pour is none {
    identical(self, Trip { ..old self, pour: Pour { grip, started: time } })
  }

  // It doesn't disturb the hump that's being poured.
  claim if result and old @pour is not none {
    identical(self, Trip {
      ..old self,
      following: Following { pour: Pour { grip, started: time } },
    })
  }

  if @following is not none or @is_held_by(grip) or not @run.can_cast() { return false }
  pour = Pour { grip, started: time }
  if @pour is none { @pour = pour } else { @following = Following { pour } }
  true
}

// How long the pour has gone on by this time, or none if there's no pour.
pub fn Trip.held_at(self, time: F64) -> Held? {
  claim (result is none) == (@pour is none)
  claim if result is some(held) and @pour is some(pour) {
    is_timed(held, time - pour.started, @ideal() * 3 / 2)
  }

  // The paver never cuts off a hold that could still be a good one.
  claim if result is some(held)
      and @pour is some(pour)
      and time - pour.started <= F64(@ideal() + 40) {
    held < @longest_pour()
  }

  pour = try @pour
  whole_milliseconds(time - pour.started, @longest_pour())
}

pub fn whole_milliseconds(elapsed: F64, longest: Held) -> Held {
  claim is_timed(result, elapsed, longest)
  claim every whole: Held {
    if elapsed == F64(whole) and whole <= longest { result == whole }
  }

  Held(elapsed.round().to_int_clamped(0, longest))
}

// A hold is the time that went by, to the nearest millisecond, up to the longest that's allowed.
// The extra thousandth is for the claim's own rounding.
spec fn is_timed(held: Int, elapsed: F64, longest: Int) -> Bool {
  0 <= held <= longest
    and (if elapsed <= 0.0 { held == 0 })
    and (if 0.0 <= elapsed <= F64(longest) { (F64(held) - elapsed).abs() <= 0.501 })
    and (if elapsed >= F64(longest) { held == longest })
}

pub fn Trip.is_held_by(self, grip: Grip) -> Bool { @pour?.grip == grip }

// Whether this grip has the hold for the following hump, and hasn't let it go.
pub fn Trip.is_followed_by(self, grip: Grip) -> Bool {
  @following is some(next) and next.pour.grip == grip and next.ended is none
}

// Ends this grip's hold, and returns the humps that are cast. Humps go in the order of their
// presses, so one whose hold ends first has to wait for the one before it.
pub fn Trip.release(edit self, grip: Grip, time: F64) -> List<Hump> {
  claim @run.humps == old @run.humps + result and identical(@delivery, old @delivery)
  claim @run.ridden == old @run.ridden and @run.soup == old @run.soup
  claim @run.length == old @run.length and @run.starting_soup == old @run.starting_soup

  // No key or finger ends another's hold, so the release of a third press does nothing.
  spec ends_pour = old @pour?.grip == grip
  spec ends_following = old (@following?.pour.grip == grip and @following?.ended is none)
  claim if not ends_pour { result.is_empty() and identical(@pour, old @pour) }
  claim if not ends_pour and not ends_following { identical(self, old self) }

  // A second hold that ends first keeps its own two times, unless it's a tap.
  claim if ends_following and old @following is some(next) {
    (if time - next.pour.started <= 149.0 { @following is none })
      and (if time - next.pour.started >= 150.0 {
        identical(@following, Following { pour: next.pour, ended: time })
      })
  }

  // The pour is timed from its own press, whatever else is held.
  spec held = old @held_at(time) else 0
  claim if ends_pour and held >= 150 {
    result.first() is some(hump) and hump.held == held and hump.ideal == old @ideal()
  }

  // A second hold that's still down takes over with the time of its own press.
  spec has_road_left = old @run.humps.size + Int(held >= 150) < old @run.length
  claim if ends_pour and (old @following?.ended is none or not has_road_left) {
    result.size == Int(held >= 150)
      and identical(@pour, if has_road_left { old @following?.pour } else { none })
  }

  // One that has ended is cast next, and is timed from its own press to its own release.
  claim if ends_pour
      and has_road_left
      and old @following is some(next)
      and next.ended is some(ended)
      and ended - next.pour.started >= 150.0 {
    result.size == Int(held >= 150) + 1
      and result.last() is some(hump)
      and is_timed(hump.held, ended - next.pour.started, hump.ideal * 3 / 2)
      and @pour is none
  }

  if @is_followed_by(grip) { @end_following(time) }
  if not @is_held_by(grip) { return [] }
  following_ended = @following?.ended
  var humps = List<Hump>()
  if @finish(time) is some(hump) { humps.push(hump) }
  if following_ended is some(ended) and @finish(ended) is some(hump) { humps.push(hump) }
  humps
}

// A tap makes way for another press at once.
fn Trip.end_following(edit self, time: F64) {
  next = @following else panic("there's a following hold")
  is_tap = whole_milliseconds(time - next.pour.started, shortest_press) < shortest_press
  @following = if is_tap { none } else { Following { ..next, ended: time } }
}

// Closes the pour, and returns the hump that it cast. A tap casts none. The following hold then
// takes over, if there's road left for it.
fn Trip.finish(edit self, time: F64) -> Hump? {
  spec held = old @held_at(time)
  claim (result is not none) == ((held else 0) >= 150)
  claim if old @pour is some(pour) and time - pour.started >= 150.0 { result is not none }
  claim if result is some(hump) {
    hump.held == held and hump.ideal == old @ideal() and @run.humps == old @run.humps + [hump]
  } else {
    identical(@run, old @run)
  }

  claim identical(@pour, if @run.humps.size < @run.length { old @following?.pour } else { none })
  claim @following is none and identical(@delivery, old @delivery)
  claim @run.ridden == old @run.ridden and @run.soup == old @run.soup
  claim @run.length == old @run.length and @run.starting_soup == old @run.starting_soup

  // Whoever lets go within 40 ms of the hold that the wheel asks for gets a hump, and loses no
  // soup.
  claim if old @pour is some(pour)
      and F64(old @ideal() - 40) <= time - pour.started <= F64(old @ideal() + 40) {
    result is some(hump) and hump.spill() == 0
  }

  // A hold of exactly the ideal makes the ideal hump.
  claim if old @pour is some(pour) and time - pour.started == F64(old @run.next_hold()) {
    result is some(hump) and hump.held == hump.ideal
  }

  press = try @held_at(time)
  is_cast = @run.cast(press)
  @pour = if @run.can_cast() { @following?.pour } else { none }
  @following = none
  if is_cast { @run.humps[@run.humps.size - 1] } else { none }
}

// Closes both holds without casting anything.
pub fn Trip.interrupt(edit self) {
  claim identical(self, Trip { ..old self, pour: none, following: none })

  @pour = none
  @following = none
}

// Cuts off the hold for the following hump, and leaves the pour alone.
pub fn Trip.drop_following(edit self) {
  claim identical(self, Trip { ..old self, following: none })

  @following = none
}

// Rolls the cart onto the next hump, and returns that hump.
pub fn Trip.ride(edit self) -> Hump? {
  claim (result is none) == old (@run.ridden == @run.humps.size or @run.soup == 0)
  claim @run.ridden == old @run.ridden + Int(result is not none)
  claim if result is some(hump) { hump == @run.humps[old @run.ridden] }
  claim @run.humps == old @run.humps and identical(@delivery, old @delivery)

  // A spill doesn't disturb either hold, unless it empties the bowl.
  claim if @run.soup > 0 {
    identical(@pour, old @pour) and identical(@following, old @following)
  }

  hump = @run.ride()
  if @run.is_spilled() {
    @pour = none
    @following = none
  }

  hump
}
