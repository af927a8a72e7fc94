// The delivery that's under way. Times are those of events and frames, in milliseconds, so a hold
// is measured from the press to the release however slowly the page is drawn.
import ./progress
import ./rules/cart { Cart }
import ./rules/delivery { Delivery, homemade }
import ./rules/hump { Held, Hump, longest_hold }
import ./rules/jolt { Jolt }
import ./rules/road { Road, Slab }
import ./rules/score { stars_for }
import ./sound
import ./workshop/link { linked_wheel }

// The cart feels a hump when it's this far across it.
const jolting_part = 0.15

const starting_cart = Cart { x: -330.0 }

// What's holding the pour open. Only the same key or finger can end it.
pub type Grip = key(Text) | pointer(Int)

data Pour { grip: Grip, started: F64, held: Held = 0 }

// What came of the latest press.
pub type News = nothing_yet | cast(Hump) | tapped | interrupted

pub var delivery = linked_wheel().map(wheel => homemade(wheel)) else progress.bests.next_to_play()
pub var run = @delivery.start()
pub var cart = starting_cart
pub var jolts = List<Jolt>()
pub var news = News.nothing_yet
var pour: Pour? = none

pub live road = Road(@delivery.wheel, @run.humps)
pub live is_pouring = @pour is not none

// A trip isn't over until its last jolt has died away.
pub live is_over = (@run.is_delivered() or @run.is_spilled()) and @jolts.is_empty()

// The hump that's being cast, as far as it has got.
pub live wet_slab: Slab? = @pour.map(pour => @road.next_held_for(pour.held))

// The cart waits on top of the newest hump, so it never runs out of road. With no soup left, it
// goes no further.
live stop = @road.slab((if @run.is_spilled() { @run.ridden } else { @run.humps.size }) - 1).middle()

pub fn start(take next: Delivery) {
  @run = next.start()
  @delivery = next
  @cart = starting_cart
  @jolts = []
  @news = :nothing_yet
  end_pour()
  Window.focus("pedal")
}

pub fn restart() { start(@delivery) }

pub fn press(grip: Grip, time: F64) {
  if @is_pouring or not @run.can_cast() { return }
  @pour = Pour { grip, started: time }
  sound.start_hum(longest_hold(@run.next_hold()))
}

pub fn release(grip: Grip, time: F64) {
  if @pour is some(pour) and pour.grip == grip { finish_hump(held_at(pour, time)) }
}

pub fn lose_grip(grip: Grip) {
  if @pour?.grip == grip { interrupt() }
}

// A hold that's cut off by the browser isn't the player's mistake, so it casts nothing.
pub fn interrupt() {
  if @pour is none { return }
  end_pour()
  @news = :interrupted
}

fn end_pour() {
  @pour = none
  sound.stop_hum()
}

fn held_at(pour: Pour, time: F64) -> Held {
  Held((time - pour.started).round().to_int_clamped(0, longest_hold(@run.next_hold())))
}

fn finish_hump(held: Held) {
  end_pour()
  @news = if @run.cast(held) { :cast(@run.humps[@run.humps.size - 1]) } else { :tapped }
  if @news is :cast(hump) { sound.finish(hump) }
}

task extend_hump {
  run while @is_pouring

  loop {
    now = await Window.next_frame()
    current = @pour else continue
    held = held_at(current, now)
    @pour = Pour { ..current, held }
    if held == longest_hold(@run.next_hold()) { finish_hump(held) }
  }
}

// A key that's let go in another window is never reported.
task watch_for_leaving {
  // A page test can only hide the tab, which sends both events, so it wouldn't miss either one.
  claim before Window.wait_for(events) { events.has("blur") and events.has("visibilitychange") }

  loop {
    await Window.wait_for(["blur", "visibilitychange"])
    interrupt()
  }
}

task animate {
  run while @cart.x < @stop or not @jolts.is_empty()

  var last_frame = await Window.next_frame()
  loop {
    now = await Window.next_frame()
    advance((now - last_frame) / 1000.0)
    last_frame = now
  }
}

fn advance(seconds: F64) {
  for edit jolt in @jolts { jolt.age += seconds }
  @jolts.retain(jolt => not jolt.is_over())
  @cart.roll(@stop, seconds)
  while has_reached_next_hump() { ride_next_hump() }
}

fn has_reached_next_hump() -> Bool {
  @run.ridden < @run.humps.size
    and not @run.is_spilled()
    and @road.slab(@run.ridden).part_at(@cart.x) >= jolting_part
}

fn ride_next_hump() {
  soup_before = @run.soup
  hump = @run.ride() else panic("there's a hump to ride")
  loss = soup_before - @run.soup
  @jolts.push(Jolt { number: @run.ridden, hump, loss, x: @cart.x })
  sound.splash(loss)
  if @run.is_spilled() { end_pour() }
  if @run.is_delivered() {
    progress.record(@delivery.id(), @run.soup)
    sound.fanfare(stars_for(@run.soup))
  }
}
