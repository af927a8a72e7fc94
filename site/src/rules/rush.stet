// A lunch rush: one bowl, six legs, and a lead that mustn't run out. Each leg is a trip, which
// judges the humps as it always does. Times are those of events and frames, in milliseconds.
import time { Date }
import ./delivery { Delivery }
import ./hump { Hump }
import ./lead { Lead }
import ./run { Bowlful, Run, empties_at_one_hump }
import ./rush_bests { Score }
import ./rush_wheels { wheels_for }
import ./score { Ending }
import ./trip { Following, Grip, Pour, Trip, whole_milliseconds }
import ./wheel { Wheel }

pub const leg_count = 6
const turns_per_leg = 3

pub type Rush {
  pub readonly date: Date,
  pub readonly wheels: List<Wheel>,
  // The legs that are over, and the one that's under way.
  earlier: List<Run>,
  pub readonly trip: Trip,
  pub readonly lead: Lead,
}
  claim @wheels.size == 6 and @earlier.size < 6
  // Each leg is three turns of its own wheel, and is ridden to its end before the next one starts.
  claim identical(@trip.delivery.wheel, @wheels[@earlier.size]) and @trip.delivery.turns == 3
  claim every leg, run in @earlier {
    run.holds == @wheels[leg].holds and run.ridden == 3 * run.holds.size
  }
  // The bowl is never refilled, and loses nothing but what the humps that were ridden spill.
  claim @trip.run.starting_soup == 500 - @earlier.sum(spilled)
  claim @trip.run.soup == max(500 - @earlier.sum(spilled) - spilled(@trip.run), 0)
  // The lead is stopped by a leg's last hump, and runs all through a hold.
  claim (@lead.phase == :stopped) == (@trip.run.humps.size == @trip.run.length)
  claim if @trip.pour is not none { @lead.phase is :running | :spent }

spec fn spilled(run: Run) -> Int { run.humps[..run.ridden].sum(hump => hump.spill()) }

pub fn Rush.new(date: Date) -> Rush {
  claim result.date == date and result.leg() == 0 and result.trip.run.humps.is_empty()
  claim result.lead.phase == :waiting

  wheels = wheels_for(date)
  trip = Trip(leg_on(wheels[0]))
  Rush { date, wheels, earlier: [], trip, lead: Lead(0.0) }
}

fn leg_on(take wheel: Wheel) -> Delivery {
  Delivery {
    name: "Lunch rush",
    hint: "The cart won't wait. It sets off at your next press.",
    wheel,
    soup: :tomato,
    sky: :noon,
    turns: turns_per_leg,
    chalked_turns: 2,
  }
}

// Legs are counted from 0.
pub fn Rush.leg(self) -> Size { @earlier.size }
pub fn Rush.is_last_leg(self) -> Bool { @leg() == leg_count - 1 }
pub fn Rush.next_wheel(self) -> Wheel? { @wheels.get(@leg() + 1) }
pub fn Rush.runs(self) -> List<Run> { @earlier + [@trip.run] }
pub fn Rush.length(self) -> Int { turns_per_leg * @wheels.sum(wheel => wheel.holds.size) }
pub fn Rush.ridden(self) -> Int { @earlier.sum(run => run.ridden) + @trip.run.ridden }

pub fn breather(leg: Size) -> Int { 600 - 100 * leg }

// Opens a pour, or during one the hold for the following hump, and returns whether it did.
pub fn Rush.press(edit self, grip: Grip, time: F64) -> Bool {
  claim result
    == old (@trip.following is none
      and @trip.pour?.grip != grip
      and @trip.run.can_cast()
      and not @lead.has_run_out(time)
      and not (@lead.phase == :waiting and time < @lead.since))
  claim if result and old @trip.pour is none {
    identical(@trip.pour, Pour { grip, started: time })
      and @trip.following is none
      and @lead.phase == :running
      and @lead.left == old @lead.left_at(time)
      and identical(@lead.since, time)
  }

  // A second press changes neither the pour nor the lead, which runs down as it would have.
  claim if old @trip.pour is not none {
    identical(@trip.pour, old @trip.pour) and identical(@lead, old @lead)
  }

  claim if result and old @trip.pour is not none {
    identical(@trip.following, Following { pour: Pour { grip, started: time } })
  }

  claim identical(@trip.run, old @trip.run) and @leg() == old @leg()

  // From a full lead, a pause that's no longer than the breather costs no more than that.
  claim if old (@lead.left == 3000
      and @lead.phase == :running
      and 0.0 <= time - @lead.since <= F64(600 - 100 * @leg())) {
    @lead.phase == :running and @lead.left >= 2400 + 100 * @leg()
  }

  // A press that began while the wheel was being changed may be reported only afterward.
  is_early = @lead.phase == :waiting and time < @lead.since
  if is_early or not @trip.run.can_cast() { return false }
  if @trip.pour is none { @lead.run(time) }
  not @lead.has_run_out(time) and @trip.press(grip, time)
}

// Ends this grip's hold, and returns the humps that are cast. One that's let go too late is never
// finished.
pub fn Rush.release(edit self, grip: Grip, time: F64) -> List<Hump> {
  spec held = if old @trip.is_held_by(grip) { old @trip.held_at(time) } else { none }
  spec is_in_time = not old @lead.has_run_out(time)
  claim if (held else 0) >= 150 and is_in_time {
    result.first() is some(hump) and hump.held == held and hump.ideal == old @trip.run.next_hold()
  }

  claim if held is none or not is_in_time { result.is_empty() }
  claim if old @trip.following?.ended is none {
    result.size == Int((held else 0) >= 150 and is_in_time)
  }

  claim @trip.run.humps == old @trip.run.humps + result
  claim if result.is_empty() {
    identical(@trip.run, old @trip.run) and @lead.left <= old @lead.left
  } else {
    @lead.left
        == min(old @lead.left_at(time) + result.sum(it => it.ideal + 600 - 100 * @leg()), 3000)
      and @lead.phase != :spent
      and identical(@lead.since, time)
  }

  claim @trip.run.soup == old @trip.run.soup and @leg() == old @leg()
  claim if not result.is_empty() and old @trip.following is none { @trip.pour is none }

  // Letting go of a second hold, or of a third press, leaves the lead running as it was.
  claim if held is none {
    identical(@lead, old @lead) and identical(@trip.pour, old @trip.pour)
  }

  // A second hold keeps its own times, as it does on any trip.
  claim if old @trip.is_followed_by(grip) and is_in_time and @trip.following is some(next) {
    identical(next.pour, old @trip.following?.pour) and identical(next.ended, time)
  }

  claim if held is not none and is_in_time and @trip.pour is not none {
    identical(@trip.pour, old @trip.following?.pour)
  }

  // After such a pause, an ideal hold is in time and fills the lead again. Each leg starts with a
  // full lead, so whoever goes on like that never runs out of road.
  claim if old @trip.pour is some(pour)
      and pour.grip == grip
      and old @lead.left >= 2400 + 100 * @leg()
      and identical(old @lead.since, pour.started)
      and time - pour.started == F64(old @trip.run.next_hold()) {
    result.first() is some(hump) and hump.held == hump.ideal and @lead.left == 3000
  }

  if @trip.is_held_by(grip) { @lead.run(time) }
  if @lead.phase == :spent { return [] }
  humps = @trip.release(grip, time)
  if not humps.is_empty() {
    earned = humps.sum(hump => hump.ideal + breather(@earlier.size))
    @lead.add(earned, is_last: @trip.run.humps.size == @trip.run.length)
  }

  humps
}

pub fn Rush.is_pouring(self, time: F64) -> Bool {
  @trip.pour is not none and not @lead.has_run_out(time)
}

// Stops the lead until the next press. Nothing but an interruption can do that during a hold.
pub fn Rush.pause(edit self, time: F64) {
  claim identical(@trip, old @trip)
  claim if old @trip.pour is none {
    @lead.phase != :running
      and @lead.left == old @lead.left_at(time)
      and (@lead.phase == :spent) == old @lead.has_run_out(time)
  }

  if not @is_pouring(time) { @lead.pause(time) }
}

pub fn Rush.interrupt(edit self, time: F64) {
  claim @trip.pour is none and identical(@trip.run, old @trip.run) and @leg() == old @leg()

  // It costs no lead, and nor does the time until the next press. It can't undo an ending either.
  claim @lead.phase != :running and @lead.left >= old @lead.left_at(time)
  claim (@lead.phase == :spent) == old @lead.has_run_out(time)

  // A hold that's cut off gives back the lead that there was at its press. If it took over from
  // another, what that one earned is kept as well.
  claim if not old @is_pouring(time) { @lead.left == old @lead.left_at(time) }
  claim if old @is_pouring(time) and old @trip.pour is some(pour) {
    @lead.left == old min(@lead.left + whole_milliseconds(@lead.since - pour.started, 3000), 3000)
      and (if identical(old @lead.since, pour.started) { @lead.left == old @lead.left })
  }

  if @is_pouring(time) and @trip.pour is some(pour) {
    @lead.rewind(pour.started)
  } else {
    @lead.pause(time)
  }

  @trip.interrupt()
}

// The pour goes on, and so does the lead.
pub fn Rush.drop_following(edit self) {
  claim identical(@lead, old @lead) and identical(@trip.run, old @trip.run)
  claim identical(@trip.pour, old @trip.pour) and @trip.following is none

  @trip.drop_following()
}

// Rolls the cart onto the next hump, and returns that hump.
pub fn Rush.ride(edit self) -> Hump? {
  claim identical(@lead, old @lead)

  @trip.ride()
}

// Starts the next leg, which then waits for a press that begins at this time or later.
pub fn Rush.change_wheel(edit self, time: F64) {
  require @trip.run.is_delivered() and @leg() + 1 < leg_count

  claim @leg() == old @leg() + 1 and @trip.run.humps.is_empty()
  claim @trip.run.soup == old @trip.run.soup and @lead.phase == :waiting

  next = Trip(leg_on(@wheels[@leg() + 1]), soup: Bowlful(@trip.run.soup))
  @earlier.push(@trip.run)
  @trip = next
  @lead = Lead(time)
}

// How the rush has ended by this time, if it has. A cart that runs out of road rides every hump
// that was cast on its way there, however far behind it was last drawn.
pub fn Rush.ending(self, time: F64) -> Ending? {
  spec is_late = @lead.has_run_out(time)
  spec left = @trip.run.starting_soup - @trip.run.humps.sum(hump => hump.spill())
  claim (result is none)
    == (not is_late and @trip.run.soup > 0 and not (@leg() == 5 and @trip.run.is_delivered()))
  claim (result == :empty_bowl) == (@trip.run.soup == 0 or (is_late and left <= 0))
  claim (result == :out_of_road) == (is_late and left > 0)

  @ending_after(if @lead.has_run_out(time) { @trip.run.caught_up() } else { @trip.run }, time)
}

// The ending, if any, once the cart has ridden as much of this leg as it has in `run`.
fn Rush.ending_after(self, run: Run, time: F64) -> Ending? {
  if run.is_spilled() { return :empty_bowl }
  if @lead.has_run_out(time) { return :out_of_road }
  if run.is_delivered() and @is_last_leg() { :served } else { none }
}

// The score that the rush is bound to end with, however far behind the cart is. It's none while the
// player can still change it.
pub fn Rush.settled_score(self, time: F64) -> Score? {
  spec left = @trip.run.starting_soup - @trip.run.humps.sum(hump => hump.spill())
  spec is_paved = @leg() == 5 and @trip.run.humps.size == @trip.run.length
  claim (result is not none) == (left <= 0 or is_paved or @lead.has_run_out(time))

  // Running out of road spills nothing itself.
  claim if result is some(score) {
    score.soup == max(left, 0)
      and score.humps == @ridden() - @trip.run.ridden + @trip.run.caught_up().ridden
  }

  // A rush that has ended has a score. Unless the lead ran out, it's what the cart has ridden.
  claim if @ending(time) is some(it) {
    result is some(score)
      and (it == :empty_bowl) == (score.soup == 0)
      and (@lead.has_run_out(time) or score == Score { humps: @ridden(), soup: @trip.run.soup })
  }

  run = @trip.run.caught_up()
  proof empties_at_one_hump(@trip.run, run)
  if @ending_after(run, time) is none { return none }
  Score { humps: @earlier.sum(it => it.ridden) + run.ridden, soup: run.soup }
}

// A score that's settled by a release is the one that waiting gives, even if more humps are cast.
pub proof fn waiting_gives_the_settled_score(now: Rush, later: Rush, time: F64, later_time: F64) {
  require now.settled_score(time) is not none and not now.lead.has_run_out(time)
  require identical(later.earlier, now.earlier) and later.trip.run.length == now.trip.run.length
  require later.trip.run.humps.size >= now.trip.run.humps.size
  require later.trip.run.humps[..now.trip.run.humps.size] == now.trip.run.humps

  claim later.settled_score(later_time) == now.settled_score(time)
  claim if later.ending(later_time) is not none and not later.lead.has_run_out(later_time) {
    now.settled_score(time) == Score { humps: later.ridden(), soup: later.trip.run.soup }
  }

  (run, longer) = (now.trip.run.caught_up(), later.trip.run.caught_up())
  empties_at_one_hump(run, longer)
}
