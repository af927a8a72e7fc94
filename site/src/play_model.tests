// Plays random keys, clicks and interruptions on a lopsided wheel, and compares the page and its
// hum with a model that's written from README.md. The model calls none of the game's code.
import random
import test_tabs { BrowserTab, css, open_tab, wait }
import ./helpers { Ear, keystone_holds, keystone_link, news, soup }
import ./speaker { Speaker }

with test_tabs, Speaker = Ear {}

type Key = space | enter

// `aim` waits until the pour is this many milliseconds from its ideal length, and lets go.
type Step = flip(Key) | pause(Int) | aim(Int) | click | leave | restart | toggle_sound

fn random_step(roll: Int, milliseconds: Int) -> Step {
  match roll {
    0..=9 => :aim(milliseconds % 161 - 80)
    10..=13 => :flip(:space)
    14..=17 => :flip(:enter)
    18..=23 => :pause(milliseconds)
    24..=25 => :click
    26..=27 => :leave
    28 => :toggle_sound
    else => if milliseconds < 400 { :restart } else { :pause(2 * milliseconds) }
  }
}

const frame = 200

data Model {
  errors: List<Int> = [],
  keys_down: List<Key> = [],
  pouring_with: Key? = none,
  poured: Int = 0,
  is_muted: Bool = false,
  is_humming: Bool = false,
  news: Text = "Hold to pour: Let go at the flag",
}

fn Model.ideal(self) -> Int { keystone_holds[@errors.size % 4] }
fn Model.spilled(self) -> Int { @errors.sum(error => max(error.abs() - 38, 0) / 3) }

fn Model.stop(edit self, news: Str) {
  @pouring_with = none
  @is_humming = false
  @news = news
}

fn Model.finish(edit self, held: Int) {
  if held < 150 { return @stop("Keep holding: A tap pours nothing") }
  error = held - @ideal()
  @errors.push(error)
  @stop(verdict(error))
}

table verdict(error: Int) -> Text {
  0         => "Spot on: to the millisecond"
  1..=15    => "Spot on: {error} ms late"
  -15..=-1  => "Spot on: {-error} ms early"
  16..=40   => "Close enough: {error} ms late"
  -40..=-16 => "Close enough: {-error} ms early"
  else      => if error > 0 { "Too long: {error} ms late" } else { "Too short: {-error} ms early" }
}

fn flip(tab: BrowserTab, edit model: Model, key: Key) {
  if model.keys_down.has(key) {
    tab.key_up(key.name)
    model.keys_down.retain(other => other != key)
    if model.pouring_with == key { model.finish(model.poured) }
  } else {
    tab.key_down(key.name)
    model.keys_down.push(key)
    if model.pouring_with is none {
      model.pouring_with = key
      model.poured = 0
      model.is_humming = not model.is_muted
    }
  }
}

fn pause(edit model: Model, milliseconds: Int) {
  wait(Duration.from_ms(milliseconds))
  model.poured += milliseconds
  longest = model.ideal() * 3 / 2
  if model.pouring_with is not none and model.poured >= longest {
    wait(Duration.from_ms(frame))  // The paver stops at the next frame.
    model.poured = longest
    model.is_humming = false
    model.news = "That's plenty: Let go to finish it"
  }
}

fn take_step(tab: BrowserTab, edit model: Model, step: Step) {
  match step {
    :flip(key) => flip(tab, edit model, key)
    :pause(milliseconds) => pause(edit model, milliseconds)
    :aim(error) => {
      while model.pouring_with is none { flip(tab, edit model, :space) }
      key = model.pouring_with else panic("it's pouring")
      pause(edit model, max(model.ideal() + error - model.poured, 0))
      flip(tab, edit model, key)
    }
    :click => {
      tab.click(css(".pedal"))
      if model.pouring_with is none { model.finish(0) }
    }
    :leave => {
      tab.hide()
      tab.show()
      if model.pouring_with is not none { model.stop("Interrupted: Pour that one again") }
    }
    :restart => {
      tab.press("r")
      model = Model { keys_down: model.keys_down, is_muted: model.is_muted }
    }
    :toggle_sound => {
      tab.press("m")
      model.is_muted = not model.is_muted
      model.is_humming = false
    }
  }
}

fn expect_agreement(tab: BrowserTab, model: Model) {
  expect news(tab) == model.news
  expect tab.texts(css(".strip .count")) == ["{model.errors.size} of 16 humps"]
  expect tab.count(css(".wet")) == Int(model.pouring_with is not none)
  expect Speaker.hums.size == Int(model.is_humming)
  for hum in Speaker.hums { expect hum.length.is_near(F64(model.ideal()) * 0.0015, 1e-9) }
}

// Each session is two whole trips, which a generated list of steps would seldom be long enough for.
test "the page agrees with a plain model, whatever is pressed" {
  set_time_limit(240s)
  var rng = random.new(each(0..4)), model = Model {}, trips = 0
  tab = open_tab(keystone_link)
  tab.set_frame_rate(1000 / frame)
  tab.focus(css(".pedal"))
  while trips < 2 {
    take_step(tab, edit model, random_step(rng.below(30), rng.below(1300)))
    expect_agreement(tab, model)
    left = max(500 - model.spilled(), 0)
    if left == 0 or model.errors.size == 16 {
      wait(6s)
      expect soup(tab) == "{left} ml"
      expect tab.is_visible(if left == 0 { "The bowl is empty" } else { "{left} ml delivered" })
      take_step(tab, edit model, :restart)
      trips += 1
    }
  }
}
