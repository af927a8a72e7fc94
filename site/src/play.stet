// Plays the trip that's under way: passes presses and frames on to its rules, moves the cart, and
// makes the sounds. Times are those of events and frames, in milliseconds.
import browser
import ./link { linked_date, linked_wheel }
import ./paver
import ./progress
import ./rules/cart { Cart }
import ./rules/delivery { homemade }
import ./rules/game { Game }
import ./rules/jolt { Jolt }
import ./rules/road { Road, Slab }
import ./rules/rush { Rush }
import ./rules/rush_bests { Score }
import ./rules/score { Ending, stars_for }
import ./rules/serving { Serving }
import ./rules/trip { Grip, Trip }
import ./sound

// The cart feels a hump when it's this far across it.
const jolting_part = 0.15

// A cart that's out of road stands there for this long before the result appears.
const stranded_time = 1500.0

pub var game = first_game()
pub var cart = @game.starting_cart()
pub var jolts = List<Jolt>()
pub var serving = Serving {}

// When the game was last drawn. No hump is judged by this, and no lead is spent by it. So a release
// that was in time still counts, even after a frame has shown the cart out of road.
pub var latest_frame = 0.0

// The first frame that showed the cart out of road.
var stranded_at: F64? = none

// How far the cart has come on earlier legs, since each leg's road is measured from its own start.
var earlier_distance = 0.0

live trip = @game.trip()
pub live rush = @game.rush()
pub live delivery = @trip.delivery
pub live run = @trip.run
pub live legs = @game.legs()
pub live road = Road(@trip.delivery.wheel, @trip.run)
pub live is_pouring = @game.is_pouring(@latest_frame)
pub live traveled = @earlier_distance + @cart.x

pub live lead = @rush?.lead.left_at(@latest_frame)
pub live stage = @game.stage(@latest_frame)
pub live ending: Ending? = if @stage is :ended(ending) { ending } else { none }
pub live can_pour = @run.can_cast() and @ending is none
pub live stars = if @ending == :served { stars_for(@run.soup) } else { 0 }

// The result waits until the last jolt has died away, and the ending has played out.
pub live shows_result = @jolts.is_empty() and match @ending {
  none => false
  some(:served) => @serving.is_over()
  some(:empty_bowl) => true
  some(:out_of_road) => @latest_frame - (@stranded_at else @latest_frame) >= stranded_time
}

// The hump that's being cast, as far as it has got.
pub live wet_slab: Slab? = if @is_pouring {
  @trip.held_at(@latest_frame).map(held => @road.next_held_for(held))
} else {
  none
}

// On an ordinary trip the cart waits on top of the newest hump, so it never runs out of road. In a
// rush, or with soup to deliver, it goes on to the road's end. With no soup left, it goes no
// further.
live stop = match @stage {
  :paving => @road.slab(@run.humps.size - 1).middle()
  :ended(:empty_bowl) => @road.slab(@run.ridden - 1).middle()
  else => @road.end()
}

// A cart that passed its stop would be drawn on road that it never rode, and then jump back.
tested claim @cart.x <= @stop

// The bowl leaves only a cart that has brought soup to the road's end, and lands before the result.
tested claim if @serving.carried() > 0.0 { @ending == :served and @cart.x == @road.end() }
tested claim if @shows_result and @ending == :served { @serving.carried() == 1.0 }

// The result of a rush, which the rules work out for themselves, is what the cart was seen to ride.
tested claim if @shows_result and @rush is some(rush) {
  rush.ending(@latest_frame) is not none
    and rush.settled_score(@latest_frame) == Score { humps: rush.ridden(), soup: @run.soup }
}

fn first_game() -> Game {
  if linked_date() is some(date) { return :lunch(Rush(date)) }
  :ordinary(Trip(linked_wheel().map(wheel => homemade(wheel)) else progress.bests.next_to_play()))
}

pub fn begin(take next: Game) {
  @game = next
  @cart = @game.starting_cart()
  @earlier_distance = 0.0
  @stranded_at = none
  @jolts = []
  @serving = Serving {}
  paver.reset()
}

pub fn press(grip: Grip, time: F64) {
  if @game.press(grip, time) and @trip.is_held_by(grip) { paver.start_pour(@trip, time) }
}

pub fn release(grip: Grip, time: F64) {
  ends_pour = @trip.is_held_by(grip)
  is_in_time = @game.is_pouring(time)
  humps = @game.release(grip, time)
  if not ends_pour { return }
  paver.finish_pour(humps, is_in_time)
  if @is_pouring { paver.start_pour(@trip, time) }
}

// A following hold goes with the pour that's lost, or it would be judged against the wrong side.
pub fn lose_grip(grip: Grip, time: F64) {
  if @trip.is_held_by(grip) { interrupt(time) }
  if @trip.is_followed_by(grip) { @game.drop_following() }
}

// Stops a rush's lead for a dialog, and returns whether one may open. During a hold it may not,
// since it would come between the player and the hump that they have to finish.
pub fn pause(time: F64) -> Bool {
  @game.pause(time)
  not @game.is_pouring(time)
}

// A hold that's cut off by the browser isn't the player's mistake, so it casts nothing.
fn interrupt(time: F64) {
  if @trip.pour is not none { paver.lose_pour(is_in_time: @game.is_pouring(time)) }
  @game.interrupt(time)
}

// At its limit a hump stops growing, but stays wet. Its release may be on the way, and on time.
task extend_hump {
  run while @is_pouring

  loop {
    @latest_frame = await Window.next_frame()
    if @trip.held_at(@latest_frame) == @trip.longest_pour() { paver.overrun() }
  }
}

// A key that's let go in another window is never reported.
task watch_for_leaving {
  // A page test can only hide the tab, which sends both events, so it wouldn't miss either one.
  claim before Window.wait_for(events) { events.has("blur") and events.has("visibilitychange") }

  loop {
    await Window.wait_for(["blur", "visibilitychange"])
    interrupt(window.performance.now())
  }
}

live is_moving = not @jolts.is_empty() or match @stage {
  :waiting | :paused => false
  :racing | :between_legs => true
  :paving | :arriving => @cart.x < @stop
  :ended(_) => @cart.x < @stop or not @shows_result
}

task animate {
  run while @is_moving

  var last_frame = await Window.next_frame()
  loop {
    now = await Window.next_frame()
    @latest_frame = now
    advance((now - last_frame) / 1000.0)
    last_frame = now
  }
}

fn advance(seconds: F64) {
  if @ending == :served and not @serving.is_over() { @serving.age += seconds }
  for edit jolt in @jolts { jolt.age += seconds }
  @jolts.retain(jolt => not jolt.is_over())
  move_cart(seconds)
  while has_reached_next_hump() { ride_next_hump() }
  if @ending == :out_of_road and @stranded_at is none { paver.stop() }
  @stranded_at = if @ending == :out_of_road { @stranded_at else @latest_frame } else { none }
  if @stage == :between_legs and @cart.x == @stop and @jolts.is_empty() { change_wheel() }
}

fn move_cart(seconds: F64) {
  match @stage {
    :waiting | :paused => {}
    :paving | :ended(:empty_bowl) => @cart.roll(@stop, seconds)
    :between_legs | :arriving | :ended(:served) => @cart.pull_up(@stop, seconds)
    :racing | :ended(:out_of_road) => {
      @cart.close_in(@stop, F64(@lead else panic("a rush has a lead")) / 1000.0, seconds)
    }
  }
}

fn change_wheel() {
  @game.change_wheel(@latest_frame)
  @earlier_distance += @cart.x - @game.starting_cart().x
  @cart = @game.starting_cart()
  paver.announce_new_wheel()
}

fn has_reached_next_hump() -> Bool {
  @run.ridden < @run.humps.size
    and not @run.is_spilled()
    and @road.slab(@run.ridden).part_at(@cart.x) >= jolting_part
}

fn ride_next_hump() {
  soup_before = @run.soup
  hump = @game.ride() else panic("there's a hump to ride")
  loss = soup_before - @run.soup

  // An empty bowl brings the stop back to this hump, which a long frame may have overshot.
  if @cart.x > @stop { @cart = Cart { x: @stop } }
  @jolts.push(Jolt { number: @run.ridden, hump, loss, x: @cart.x })
  sound.splash(loss)
  if @run.is_spilled() { paver.stop() }
  if @ending == :served { sound.fanfare(@stars) }
}
