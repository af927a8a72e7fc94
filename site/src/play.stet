// Plays the trip that's under way: passes presses and frames on to its rules, moves the cart, and
// makes the sounds. Times are those of events and frames, in milliseconds.
import browser
import locale
import ./link { forget_link, linked_date, linked_wheel }
import ./progress
import ./rules/cart { Cart, rush_speed }
import ./rules/delivery { Delivery, homemade }
import ./rules/game { Game }
import ./rules/hump { Hump }
import ./rules/jolt { Jolt }
import ./rules/lead { full_lead }
import ./rules/road { Road, Slab }
import ./rules/run { Run }
import ./rules/rush { Rush }
import ./rules/rush_bests { Score }
import ./rules/score { stars_for }
import ./rules/serving { Serving }
import ./rules/trip { Grip, Trip }
import ./sound

// The cart feels a hump when it's this far across it.
const jolting_part = 0.15

// A cart that's out of road stands there for this long before the result appears.
const stranded_time = 1500.0

// What came of the latest press.
pub type News = nothing_yet | overran | cast(Hump) | tapped | interrupted | new_wheel

var game = first_game()
pub var cart = starting_cart(@game)
pub var jolts = List<Jolt>()
pub var serving = Serving {}
pub var news = News.nothing_yet

// When the game was last drawn. No hump is judged by this, and no lead is spent by it. So a release
// that was in time still counts, even after a frame has shown the cart out of road.
var latest_frame = 0.0

// The first frame that showed the cart out of road.
var stranded_at: F64? = none

// How far the cart has come on earlier legs, since each leg's road is measured from its own start.
var earlier_distance = 0.0

live trip = @game.trip()
pub live rush = @game.rush()
pub live delivery = @trip.delivery
pub live run = @trip.run
pub live legs: List<Run> = @rush?.runs() else [@run]
pub live road = Road(@trip.delivery.wheel, @trip.run)
pub live is_pouring = @game.is_pouring(@latest_frame)
pub live traveled = @earlier_distance + @cart.x

pub live lead = @rush?.lead.left_at(@latest_frame)
pub live is_out_of_road = @rush?.ending(@latest_frame) == :out_of_road
live phase = if @run.is_spilled() { none } else { @rush?.lead.phase }
live is_racing = @phase is some(:running | :spent)
pub live is_waiting = @phase == :waiting
pub live is_paused = @phase == :paused
pub live is_between_legs = @phase == :stopped and @rush?.next_wheel() is not none

pub live can_pour = @run.can_cast() and not @is_out_of_road
pub live is_delivered = @run.is_delivered() and not @is_between_legs
pub live stars = if @is_delivered { stars_for(@run.soup) } else { 0 }

pub live is_decided = @is_delivered or @run.is_spilled() or @is_out_of_road
live is_serving = @is_delivered and not @serving.is_over()

live is_stranding =
  @is_out_of_road and @latest_frame - (@stranded_at else @latest_frame) < stranded_time

// A trip isn't over until its last jolt has died away, and any soup has been served.
pub live is_over = @is_decided and @jolts.is_empty() and not @is_serving and not @is_stranding

// The hump that's being cast, as far as it has got.
pub live wet_slab: Slab? = if @is_pouring {
  @trip.held_at(@latest_frame).map(held => @road.next_held_for(held))
} else {
  none
}

// On an ordinary trip the cart waits on top of the newest hump, so it never runs out of road. In a
// rush, or with soup to deliver, it goes on to the road's end. With no soup left, it goes no
// further.
live stop = if @run.is_delivered() or (@rush is not none and not @run.is_spilled()) {
  @road.end()
} else {
  @road.slab((if @run.is_spilled() { @run.ridden } else { @run.humps.size }) - 1).middle()
}

// A cart that passed its stop would be drawn on road that it never rode, and then jump back.
tested claim @cart.x <= @stop

// The bowl leaves only a cart that has brought soup to the road's end, and lands before the result.
tested claim if @serving.carried() > 0.0 { @is_delivered and @cart.x == @road.end() }
tested claim if @is_over and @is_delivered { @serving.carried() == 1.0 }

// The result of a rush, which the rules work out for themselves, is what the cart was seen to ride.
tested claim if @is_over and @rush is some(rush) {
  rush.ending(@latest_frame) is not none
    and rush.settled_score(@latest_frame) == Score { humps: rush.ridden(), soup: @run.soup }
}

fn first_game() -> Game {
  if linked_date() is some(date) { return :lunch(Rush(date)) }
  :ordinary(Trip(linked_wheel().map(wheel => homemade(wheel)) else progress.bests.next_to_play()))
}

fn starting_cart(next: Game) -> Cart {
  Cart { x: if next is :lunch(_) { -rush_speed * F64(full_lead) / 1000.0 } else { -330.0 } }
}

pub fn start(take next: Delivery) {
  forget_link()
  set_out(:ordinary(Trip(next)))
}

pub fn start_todays_rush() {
  today = locale.local_date(Clock.now()) else panic("the browser knows its own time zone")
  forget_link()
  set_out(:lunch(Rush(today)))
}

pub fn restart() {
  set_out(if @rush is some(rush) { :lunch(Rush(rush.date)) } else { :ordinary(Trip(@delivery)) })
}

fn set_out(take next: Game) {
  record_if_settled(window.performance.now())
  @game = next
  @cart = starting_cart(@game)
  @earlier_distance = 0.0
  @stranded_at = none
  @jolts = []
  @serving = Serving {}
  @news = :nothing_yet
  sound.stop_hum()
  Window.focus("pedal")

  // If there's no room for both, the picture wins, since it pours too.
  Window.scroll_into_view("pedal")
  Window.scroll_into_view("stage")
}

pub fn press(grip: Grip, time: F64) {
  if @game.press(grip, time) and @trip.is_held_by(grip) { start_hum(time) }
}

pub fn release(grip: Grip, time: F64) {
  ends_pour = @trip.is_held_by(grip)
  is_in_time = @game.is_pouring(time)
  humps = @game.release(grip, time)
  if not ends_pour { return }
  sound.stop_hum()
  for hump in humps { sound.finish(hump) }
  if humps.last() is some(hump) { @news = :cast(hump) } else if is_in_time { @news = :tapped }
  if @is_pouring { start_hum(time) }
}

fn start_hum(time: F64) {
  sound.start_hum(@trip.held_at(time) else panic("there's a pour"), @trip.longest_pour())
}

// A following hold goes with the pour that's lost, or it would be judged against the wrong side.
pub fn lose_grip(grip: Grip, time: F64) {
  if @trip.is_held_by(grip) { interrupt(time) }
  if @trip.is_followed_by(grip) { @game.drop_following() }
}

// Stops a rush's lead for a dialog, and returns whether one may open. During a hold it may not,
// since it would come between the player and the hump that they have to finish.
pub fn pause(time: F64) -> Bool {
  if edit @game is :lunch(rush) { rush.pause(time) }
  not @game.is_pouring(time)
}

// A hold that's cut off by the browser isn't the player's mistake, so it casts nothing.
fn interrupt(time: F64) {
  if @trip.pour is not none { sound.stop_hum() }
  if @game.is_pouring(time) { @news = :interrupted }
  @game.interrupt(time)
}

// Whether the events so far have settled the score. In a rush, the latest one set the lead.
live is_settled = if @rush is some(rush) {
  rush.settled_score(rush.lead.since) is not none
} else {
  @run.soup_to_deliver() is not none
}

// A score is saved as soon as it's settled, since the player may not wait for the cart.
task record_score {
  run while @is_settled

  record_if_settled(@latest_frame)
}

// A frame alone can't be sure that the road has run out, since a release may be on its way. That's
// settled by an event that came too late, by the result's appearing, or by starting something else.
task record_running_out {
  run while @is_out_of_road and @is_over

  record_if_settled(@latest_frame)
}

fn record_if_settled(time: F64) {
  if @rush is some(rush) {
    if rush.settled_score(time) is some(score) { progress.record_rush(rush.date, score) }
  } else if @run.soup_to_deliver() is some(soup) {
    progress.record(@delivery.id(), soup)
  }
}

// At its limit a hump stops growing, but stays wet. Its release may be on the way, and on time.
task extend_hump {
  run while @is_pouring

  loop {
    @latest_frame = await Window.next_frame()
    if @trip.held_at(@latest_frame) == @trip.longest_pour() {
      sound.stop_hum()
      @news = :overran
    }
  }
}

// A key that's let go in another window is never reported.
task watch_for_leaving {
  // A page test can only hide the tab, which sends both events, so it wouldn't miss either one.
  claim before Window.wait_for(events) { events.has("blur") and events.has("visibilitychange") }

  loop {
    await Window.wait_for(["blur", "visibilitychange"])
    interrupt(window.performance.now())
  }
}

live is_rolling = @cart.x < @stop and not @is_waiting and not @is_paused
live is_rush_busy = (@is_racing and not @is_over) or @is_between_legs

task animate {
  run while @is_rolling or not @jolts.is_empty() or @is_serving or @is_rush_busy

  var last_frame = await Window.next_frame()
  loop {
    now = await Window.next_frame()
    @latest_frame = now
    advance((now - last_frame) / 1000.0)
    last_frame = now
  }
}

fn advance(seconds: F64) {
  if @is_serving { @serving.age += seconds }
  for edit jolt in @jolts { jolt.age += seconds }
  @jolts.retain(jolt => not jolt.is_over())
  move_cart(seconds)
  while has_reached_next_hump() { ride_next_hump() }
  if @is_out_of_road and @stranded_at is none { sound.stop_hum() }
  @stranded_at = if @is_out_of_road { @stranded_at else @latest_frame } else { none }
  if @is_between_legs and @cart.x == @stop and @jolts.is_empty() { change_wheel() }
}

fn move_cart(seconds: F64) {
  if @is_racing and @lead is some(lead) {
    @cart.close_in(@stop, F64(lead) / 1000.0, seconds)
  } else if @run.is_delivered() or @phase == :stopped {
    @cart.pull_up(@stop, seconds)
  } else if @is_rolling {
    @cart.roll(@stop, seconds)
  }
}

fn change_wheel() {
  time = @latest_frame
  if edit @game is :lunch(rush) { rush.change_wheel(time) }
  @earlier_distance += @cart.x - starting_cart(@game).x
  @cart = starting_cart(@game)
  @news = :new_wheel
}

fn has_reached_next_hump() -> Bool {
  @run.ridden < @run.humps.size
    and not @run.is_spilled()
    and @road.slab(@run.ridden).part_at(@cart.x) >= jolting_part
}

fn ride_next_hump() {
  soup_before = @run.soup
  hump = @game.ride() else panic("there's a hump to ride")
  loss = soup_before - @run.soup

  // An empty bowl brings the stop back to this hump, which a long frame may have overshot.
  if @cart.x > @stop { @cart = Cart { x: @stop } }
  @jolts.push(Jolt { number: @run.ridden, hump, loss, x: @cart.x })
  sound.splash(loss)
  if @run.is_spilled() { sound.stop_hum() }
  if @is_delivered { sound.fanfare(@stars) }
}
