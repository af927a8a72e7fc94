// Plays the trip that's under way: passes presses and frames on to its rules, moves the cart, and
// makes the sounds. Times are those of events and frames, in milliseconds.
import ./progress
import ./rules/cart { Cart }
import ./rules/delivery { Delivery, homemade }
import ./rules/hump { Hump }
import ./rules/jolt { Jolt }
import ./rules/road { Road, Slab }
import ./rules/score { stars_for }
import ./rules/serving { Serving }
import ./rules/trip { Grip, Trip }
import ./sound
import ./workshop/link { forget_linked_wheel, linked_wheel }

// The cart feels a hump when it's this far across it.
const jolting_part = 0.15

const starting_cart = Cart { x: -330.0 }

// What came of the latest press.
pub type News = nothing_yet | overran | cast(Hump) | tapped | interrupted

var trip = Trip(linked_wheel().map(wheel => homemade(wheel)) else progress.bests.next_to_play())
pub var cart = starting_cart
pub var jolts = List<Jolt>()
pub var serving = Serving {}
pub var news = News.nothing_yet

// When the pour was last drawn. No hump is judged by this.
var latest_frame = 0.0

pub live delivery = @trip.delivery
pub live run = @trip.run
pub live road = Road(@trip.delivery.wheel, @trip.run)
pub live is_pouring = @trip.pour is not none

pub live is_decided = @run.is_delivered() or @run.is_spilled()
live is_serving = @run.is_delivered() and not @serving.is_over()

// A trip isn't over until its last jolt has died away, and any soup has been served.
pub live is_over = @is_decided and @jolts.is_empty() and not @is_serving

// The hump that's being cast, as far as it has got.
pub live wet_slab: Slab? = @trip.held_at(@latest_frame).map(held => @road.next_held_for(held))

// The cart waits on top of the newest hump, so it never runs out of road. With no soup left, it
// goes no further, and with soup to deliver it goes on to the road's end.
live stop = if @run.is_delivered() {
  @road.end()
} else {
  @road.slab((if @run.is_spilled() { @run.ridden } else { @run.humps.size }) - 1).middle()
}

// A cart that passed its stop would be drawn on road that it never rode, and then jump back.
tested claim @cart.x <= @stop

// The bowl leaves only a cart that has brought soup to the road's end, and lands before the result.
tested claim if @serving.carried() > 0.0 { @run.is_delivered() and @cart.x == @road.end() }
tested claim if @is_over and @run.is_delivered() { @serving.carried() == 1.0 }

pub fn start(take next: Delivery) {
  forget_linked_wheel()
  set_out(next)
}

pub fn restart() { set_out(@delivery) }

fn set_out(take next: Delivery) {
  @trip = Trip(next)
  @cart = starting_cart
  @jolts = []
  @serving = Serving {}
  @news = :nothing_yet
  sound.stop_hum()
  Window.focus("pedal")
}

pub fn press(grip: Grip, time: F64) {
  if @trip.press(grip, time) { sound.start_hum(@trip.longest_pour()) }
}

pub fn release(grip: Grip, time: F64) {
  if not @trip.is_held_by(grip) { return }
  sound.stop_hum()
  @news = if @trip.release(time) is some(hump) { :cast(hump) } else { :tapped }
  if @news is :cast(hump) { sound.finish(hump) }
}

pub fn lose_grip(grip: Grip) {
  if @trip.is_held_by(grip) { interrupt() }
}

// A hold that's cut off by the browser isn't the player's mistake, so it casts nothing.
fn interrupt() {
  if not @is_pouring { return }
  @trip.interrupt()
  sound.stop_hum()
  @news = :interrupted
}

// At its limit a hump stops growing, but stays wet. Its release may be on the way, and on time.
task extend_hump {
  run while @is_pouring

  loop {
    @latest_frame = await Window.next_frame()
    if @trip.held_at(@latest_frame) == @trip.longest_pour() {
      sound.stop_hum()
      @news = :overran
    }
  }
}

// A key that's let go in another window is never reported.
task watch_for_leaving {
  // A page test can only hide the tab, which sends both events, so it wouldn't miss either one.
  claim before Window.wait_for(events) { events.has("blur") and events.has("visibilitychange") }

  loop {
    await Window.wait_for(["blur", "visibilitychange"])
    interrupt()
  }
}

task animate {
  run while @cart.x < @stop or not @jolts.is_empty() or @is_serving

  var last_frame = await Window.next_frame()
  loop {
    now = await Window.next_frame()
    advance((now - last_frame) / 1000.0)
    last_frame = now
  }
}

fn advance(seconds: F64) {
  if @is_serving { @serving.age += seconds }
  for edit jolt in @jolts { jolt.age += seconds }
  @jolts.retain(jolt => not jolt.is_over())
  if @run.is_delivered() { @cart.pull_up(@stop, seconds) } else { @cart.roll(@stop, seconds) }
  while has_reached_next_hump() { ride_next_hump() }
}

fn has_reached_next_hump() -> Bool {
  @run.ridden < @run.humps.size
    and not @run.is_spilled()
    and @road.slab(@run.ridden).part_at(@cart.x) >= jolting_part
}

fn ride_next_hump() {
  soup_before = @run.soup
  hump = @trip.ride() else panic("there's a hump to ride")
  loss = soup_before - @run.soup

  // An empty bowl brings the stop back to this hump, which a long frame may have overshot.
  if @cart.x > @stop { @cart = Cart { x: @stop } }
  @jolts.push(Jolt { number: @run.ridden, hump, loss, x: @cart.x })
  sound.splash(loss)
  if @run.is_spilled() { sound.stop_hum() }
  if @run.is_delivered() {
    progress.record(@delivery.id(), @run.soup)
    sound.fanfare(stars_for(@run.soup))
  }
}
