// The game that's under way. This passes each press and frame on to its rules, and says how it
// stands. Times are those of events and frames, in milliseconds.
import ./link { linked_date, linked_wheel }
import ./paver
import ./progress
import ./rules/delivery { homemade }
import ./rules/game { Game }
import ./rules/hump { Hump }
import ./rules/road { Road, Slab }
import ./rules/rush { Rush }
import ./rules/score { Ending, stars_for }
import ./rules/trip { Grip, Trip }

pub var game = first_game()

// When the game was last drawn. No hump is judged by this, and no lead is spent by it. So a release
// that was in time still counts, even after a frame has shown the cart out of road.
pub var latest_frame = 0.0

live trip = @game.trip()
pub live rush = @game.rush()
pub live delivery = @trip.delivery
pub live run = @trip.run
pub live legs = @game.legs()
pub live road = Road(@trip.delivery.wheel, @trip.run)
pub live lead = @rush?.lead.left_at(@latest_frame)

pub live stage = @game.stage(@latest_frame)
pub live ending: Ending? = if @stage is :ended(ending) { ending } else { none }
pub live stars = if @ending == :served { stars_for(@run.soup) } else { 0 }

pub live can_pour = @run.can_cast() and @ending is none
pub live is_pouring = @game.is_pouring(@latest_frame)

// The hump that's being cast, as far as it has got.
pub live wet_slab: Slab? = if @is_pouring {
  @trip.held_at(@latest_frame).map(held => @road.next_held_for(held))
} else {
  none
}

fn first_game() -> Game {
  if linked_date() is some(date) { return :lunch(Rush(date)) }
  :ordinary(Trip(linked_wheel().map(wheel => homemade(wheel)) else progress.bests.next_to_play()))
}

pub fn begin(take next: Game) {
  @game = next
  paver.reset()
}

pub fn press(grip: Grip, time: F64) {
  if @game.press(grip, time) and @trip.is_held_by(grip) { paver.start_pour(@trip, time) }
}

pub fn release(grip: Grip, time: F64) {
  ends_pour = @trip.is_held_by(grip)
  is_in_time = @game.is_pouring(time)
  humps = @game.release(grip, time)
  if not ends_pour { return }
  paver.finish_pour(humps, is_in_time)
  if @is_pouring { paver.start_pour(@trip, time) }
}

// A following hold goes with the pour that's lost, or it would be judged against the wrong side.
pub fn lose_grip(grip: Grip, time: F64) {
  if @trip.is_held_by(grip) { interrupt(time) }
  if @trip.is_followed_by(grip) { @game.drop_following() }
}

// Stops a rush's lead for a dialog, and returns whether one may open. During a hold it may not,
// since it would come between the player and the hump that they have to finish.
pub fn pause(time: F64) -> Bool {
  @game.pause(time)
  not @game.is_pouring(time)
}

// A hold that's cut off by the browser isn't the player's mistake, so it casts nothing.
pub fn interrupt(time: F64) {
  if @trip.pour is not none { paver.lose_pour(is_in_time: @game.is_pouring(time)) }
  @game.interrupt(time)
}

// At its limit a hump stops growing, but stays wet. Its release may be on the way, and on time.
task extend_hump {
  run while @is_pouring

  loop {
    @latest_frame = await Window.next_frame()
    if @trip.held_at(@latest_frame) == @trip.longest_pour() { paver.overrun() }
  }
}

pub fn note_frame(time: F64) { @latest_frame = time }

pub fn ride_next_hump() -> Hump { @game.ride() else panic("there's a hump to ride") }

pub fn change_wheel() {
  @game.change_wheel(@latest_frame)
  paver.announce_new_wheel()
}
