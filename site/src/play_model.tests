// Plays random keys, clicks and interruptions on a lopsided wheel, and compares the page and its
// hum with a model that's written from README.md. The model calls none of the game's code.
import random
import test_tabs { BrowserTab, css, open_tab, wait }
import ./helpers { Ear, keystone_holds, keystone_link, news, saved_bests, soup }
import ./speaker { Speaker }

with test_tabs, Speaker = Ear {}

type Key = space | enter | f

// `aim` waits until the pour is this many milliseconds from its ideal length, and lets go.
type Step = flip(Key) | pause(Int) | aim(Int) | click | leave | restart | toggle_sound

fn random_step(roll: Int, milliseconds: Int) -> Step {
  match roll {
    0..=9 => :aim(milliseconds % 161 - 80)
    10..=17 => :flip(Key.all[milliseconds % 3])
    18..=23 => :pause(milliseconds)
    24..=25 => :click
    26..=27 => :leave
    28 => :toggle_sound
    else => if milliseconds < 400 { :restart } else { :pause(2 * milliseconds) }
  }
}

const frame = 200

// `held` is how long it has been down, or was if it's been let go.
data Hold { key: Key, held: Int = 0, is_down: Bool = true }

data Model {
  errors: List<Int> = [],
  keys_down: List<Key> = [],
  // The first of these is being poured.
  holds: List<Hold> = [],
  is_muted: Bool = false,
  // How far along its hold was when the hum began.
  hum_from: Int? = none,
  news: Text = "Hold to pour: Let go at the flag",
}

fn Model.ideal(self) -> Int { keystone_holds[@errors.size % 4] }
fn Model.longest(self) -> Int { @ideal() * 3 / 2 }
fn Model.spilled(self) -> Int { @errors.sum(error => max(error.abs() - 38, 0) / 3) }

fn Model.hum(edit self) {
  @hum_from = if @holds.first() is some(hold) and hold.held < @longest() and not @is_muted {
    hold.held
  } else {
    none
  }
}

fn Model.press(edit self, key: Key) {
  if @holds.size < 2 { @holds.push(Hold { key }) }
  if @holds.size == 1 { @hum() }
}

fn Model.release(edit self, key: Key) {
  place = @holds.find_where(hold => hold.key == key and hold.is_down) else return
  @holds[place].is_down = false
  if place == 1 and @holds[1].held < 150 { @holds.truncate(1) }
  while not (@holds.first()?.is_down else true) {
    held = @holds.remove(0).held
    error = min(held, @longest()) - @ideal()
    @news = if held < 150 { "Keep holding: A tap pours nothing" } else { verdict(error) }
    if held >= 150 { @errors.push(error) }
    if @errors.size == 16 { @holds = [] }
    @hum()
  }
}

table verdict(error: Int) -> Text {
  0         => "Spot on: to the millisecond"
  1..=15    => "Spot on: {error} ms late"
  -15..=-1  => "Spot on: {-error} ms early"
  16..=40   => "Close enough: {error} ms late"
  -40..=-16 => "Close enough: {-error} ms early"
  else      => if error > 0 { "Too long: {error} ms late" } else { "Too short: {-error} ms early" }
}

fn flip(tab: BrowserTab, edit model: Model, key: Key) {
  if model.keys_down.has(key) {
    tab.key_up(key.name)
    model.keys_down.retain(other => other != key)
    model.release(key)
    pause(edit model, 0)  // A hold that takes over may be too long already.
  } else {
    tab.key_down(key.name)
    model.keys_down.push(key)
    model.press(key)
  }
}

fn pause(edit model: Model, milliseconds: Int) {
  pass(edit model, milliseconds)
  if model.holds.first() is some(hold) and hold.held >= model.longest() {
    pass(edit model, frame)  // The paver stops at the next frame.
    model.hum_from = none
    model.news = "That's plenty: Let go to finish it"
  }
}

fn pass(edit model: Model, milliseconds: Int) {
  wait(Duration.from_ms(milliseconds))
  for edit hold in model.holds {
    if hold.is_down { hold.held += milliseconds }
  }
}

fn take_step(tab: BrowserTab, edit model: Model, step: Step) {
  match step {
    :flip(key) => flip(tab, edit model, key)
    :pause(milliseconds) => pause(edit model, milliseconds)
    :aim(error) => {
      while model.holds.is_empty() { flip(tab, edit model, :space) }
      pause(edit model, max(model.ideal() + error - model.holds[0].held, 0))
      key = model.holds[0].key
      flip(tab, edit model, key)
    }
    :click => {
      tab.click(css(".pedal"))
      if model.holds.is_empty() { model.news = "Keep holding: A tap pours nothing" }
    }
    :leave => {
      tab.hide()
      tab.show()
      if not model.holds.is_empty() { model.news = "Interrupted: Pour that one again" }
      model.holds = []
      model.hum_from = none
    }
    :restart => {
      tab.press("r")
      model = Model { keys_down: model.keys_down, is_muted: model.is_muted }
    }
    :toggle_sound => {
      tab.press("m")
      model.is_muted = not model.is_muted
      model.hum_from = none
    }
  }
}

fn expect_agreement(tab: BrowserTab, model: Model) {
  expect news(tab) == model.news
  expect tab.texts(css(".strip .count")) == ["{model.errors.size} of 16 humps"]
  expect tab.count(css(".wet")) == min(model.holds.size, 1)
  expect Speaker.hums.size == Int(model.hum_from is not none)
  if model.hum_from is some(held) {
    expect Speaker.hums[0].length.is_near(F64(model.longest() - held) / 1000.0, 1e-9)
  }
}

// Each session is two whole trips, which a generated list of steps would seldom be long enough for.
test "the page agrees with a plain model, whatever is pressed" {
  set_time_limit(240s)
  var rng = random.new(each(0..4)), model = Model {}, trips = 0, best = 0
  tab = open_tab(keystone_link)
  tab.set_frame_rate(1000 / frame)
  tab.focus(css(".pedal"))
  while trips < 2 {
    take_step(tab, edit model, random_step(rng.below(30), rng.below(1300)))
    expect_agreement(tab, model)
    left = max(500 - model.spilled(), 0)
    if model.errors.size == 16 { best = max(best, left) }
    saved = "\{\"soup\":\{\"{keystone_link.cut('=').1 else ""}\":{best}\}\}"
    expect saved_bests(tab) == if best > 0 { some(saved) } else { none }
    if left == 0 or model.errors.size == 16 {
      wait(6s)
      expect soup(tab) == "{left} ml"
      expect tab.is_visible(if left == 0 { "The bowl is empty" } else { "{left} ml delivered" })
      take_step(tab, edit model, :restart)
      trips += 1
    }
  }
}
