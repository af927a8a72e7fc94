// Moves the cart along the road, a frame at a time, and plays out what comes of that: each hump's
// jolt, the change of wheel, and the ending that leads up to the result.
import ./paver
import ./play
import ./rules/cart { Cart }
import ./rules/jolt { Jolt }
import ./rules/rush_bests { Score }
import ./rules/serving { Serving }
import ./sound

// The cart feels a hump when it's this far across it.
const jolting_part = 0.15

// A cart that's out of road stands there for this many milliseconds before the result appears.
const stranded_time = 1500.0

pub var cart = play.game.starting_cart()
pub var jolts = List<Jolt>()
pub var serving = Serving {}

// The first frame that showed the cart out of road.
var stranded_at: F64? = none

// How far the cart has come on earlier legs, since each leg's road is measured from its own start.
var earlier_distance = 0.0

pub live traveled = @earlier_distance + @cart.x

// On an ordinary trip the cart waits on top of the newest hump, so it never runs out of road. With
// no soup left, it goes no further. In a rush, or with soup to deliver, it goes to the road's end.
live stop = match play.stage {
  :paving => play.road.slab(play.run.humps.size - 1).middle()
  :ended(:empty_bowl) => play.road.slab(play.run.ridden - 1).middle()
  else => play.road.end()
}

// The result waits until the last jolt has died away, and the ending has played out.
pub live shows_result = @jolts.is_empty() and match play.ending {
  none => false
  some(:served) => @serving.is_over()
  some(:empty_bowl) => true
  some(:out_of_road) => @stranded_at is some(at) and play.latest_frame - at >= stranded_time
}

live is_moving = not @jolts.is_empty() or match play.stage {
  :waiting | :paused => false
  :racing | :between_legs => true
  :paving | :arriving => @cart.x < @stop
  :ended(_) => @cart.x < @stop or not @shows_result
}

// A cart that passed its stop would be drawn on road that it never rode, and then jump back.
tested claim @cart.x <= @stop

// The bowl leaves only a cart that has brought soup to the road's end, and lands before the result.
tested claim if @serving.carried() > 0.0 { play.ending == :served and @cart.x == play.road.end() }
tested claim if @shows_result and play.ending == :served { @serving.carried() == 1.0 }

// The result of a rush, which the rules work out for themselves, is what the cart was seen to ride.
tested claim if @shows_result and play.rush is some(rush) {
  rush.ending(play.latest_frame) is not none
    and rush.settled_score(play.latest_frame) == Score { humps: rush.ridden(), soup: play.run.soup }
}

pub fn reset() {
  @cart = play.game.starting_cart()
  @jolts = []
  @serving = Serving {}
  @stranded_at = none
  @earlier_distance = 0.0
}

task animate {
  run while @is_moving

  var last_frame = await Window.next_frame()
  loop {
    now = await Window.next_frame()
    play.note_frame(now)
    advance((now - last_frame) / 1000.0)
    last_frame = now
  }
}

fn advance(seconds: F64) {
  if play.ending == :served and not @serving.is_over() { @serving.age += seconds }
  for edit jolt in @jolts { jolt.age += seconds }
  @jolts.retain(jolt => not jolt.is_over())
  move_cart(seconds)
  while has_reached_next_hump() { feel_next_hump() }
  note_stranding()
  if play.stage == :between_legs and @cart.x == @stop and @jolts.is_empty() { start_next_leg() }
}

fn move_cart(seconds: F64) {
  match play.stage {
    :waiting | :paused => {}
    :paving | :ended(:empty_bowl) => @cart.roll(@stop, seconds)
    :between_legs | :arriving | :ended(:served) => @cart.pull_up(@stop, seconds)
    :racing | :ended(:out_of_road) => {
      lead = play.lead else panic("a rush has a lead")
      @cart.close_in(@stop, F64(lead) / 1000.0, seconds)
    }
  }
}

fn has_reached_next_hump() -> Bool {
  play.run.ridden < play.run.humps.size
    and not play.run.is_spilled()
    and play.road.slab(play.run.ridden).part_at(@cart.x) >= jolting_part
}

fn feel_next_hump() {
  soup_before = play.run.soup
  hump = play.ride_next_hump()
  loss = soup_before - play.run.soup

  // An empty bowl brings the stop back to this hump, which a long frame may have overshot.
  if @cart.x > @stop { @cart = Cart { x: @stop } }
  @jolts.push(Jolt { number: play.run.ridden, hump, loss, x: @cart.x })
  sound.splash(loss)
  if play.run.is_spilled() { paver.stop() }
  if play.ending == :served { sound.fanfare(play.stars) }
}

// A release that was in time, but is heard late, gives a stranded cart more road.
fn note_stranding() {
  if play.ending != :out_of_road {
    @stranded_at = none
  } else if @stranded_at is none {
    @stranded_at = play.latest_frame
    paver.stop()
  }
}

fn start_next_leg() {
  play.change_wheel()
  start = play.game.starting_cart()
  @earlier_distance += @cart.x - start.x
  @cart = start
}
