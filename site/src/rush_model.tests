// Plays random holds, pauses and interruptions through a lunch rush, and compares the page with a
// model that's written from README.md. The model calls none of the game's code, and has no frames.
import random { Rng }
import test_tabs { BrowserTab, css, wait }
import ./helpers {
  cart_place, ending, hold, lead, only_rush, open_rush, play_holds, rush_holds, saved_rushes,
}

with test_tabs

data Model {
  leg: Int = 0,
  cast_in_leg: Int = 0,
  humps: Int = 0,
  soup: Int = 500,
  lead: Int = 3000,
  is_running: Bool = false,
}

fn Model.ideal(self) -> Int { rush_holds[@leg][@cast_in_leg % rush_holds[@leg].size] }
fn Model.is_ended(self) -> Bool { @lead < 0 or @soup == 0 or @humps == 75 }
fn Model.is_leg_done(self) -> Bool { @cast_in_leg == 3 * rush_holds[@leg].size }

fn Model.pass(edit self, milliseconds: Int) {
  if @is_running { @lead -= milliseconds }
}

fn Model.pour(edit self, held: Int) {
  @is_running = true
  @pass(held)
  @cast(held)
}

fn Model.cast(edit self, held: Int) {
  if @lead < 0 or held < 150 { return }
  error = min(held, @ideal() * 3 / 2) - @ideal()
  @soup = max(@soup - max(error.abs() - 38, 0) / 3, 0)
  @lead = min(@lead + @ideal() + 600 - 100 * @leg, 3000)
  @humps += 1
  @cast_in_leg += 1
}

fn take_step(tab: BrowserTab, edit model: Model, edit rng: Rng, sloppiness: Int, dawdling: Int) {
  match rng.below(20) {
    0..=3 => {
      pause = rng.below(dawdling)
      wait(Duration.from_ms(pause))
      model.pass(pause)
      return
    }
    4 => {
      held = rng.below(1500)
      tab.key_down("space")
      wait(Duration.from_ms(held))
      tab.hide()
      wait(5s)
      tab.show()
      tab.key_up("space")
      if held > model.lead { model.lead = -1 }
      model.is_running = false
    }
    5 => {
      tab.press("?")
      wait(4s)
      tab.press("escape")
      model.is_running = false
    }
    roll => {
      held = if roll == 6 {
        rng.below(150)
      } else {
        model.ideal() + rng.between(-sloppiness, sloppiness)
      }

      hold(tab, held)
      model.pour(held)
    }
  }

  expect_same_lead(tab, model)
}

fn expect_same_lead(tab: BrowserTab, model: Model) {
  if not model.is_ended() {
    shown = lead(tab).replace(" s", "").to_float() else panic("the lead is shown")
    expect (shown * 1000.0).is_near(F64(model.lead), 50.001)
  }
}

// A score is saved by the release that settles it. Running out of road needs no release.
fn expect_same_best(tab: BrowserTab, model: Model) {
  if not model.is_ended() {
    expect saved_rushes(tab) is none
  } else if model.lead >= 0 {
    expect saved_rushes(tab) == only_rush(model.humps, model.soup)
  }
}

fn change_wheel_if_due(edit model: Model) {
  if model.is_leg_done() {
    wait(5s)
    model = Model { leg: model.leg + 1, humps: model.humps, soup: model.soup }
  }
}

// With this seed the three players are served, run out of road, and empty the bowl.
test "a rush agrees with a plain model, at any frame rate, and its cart never goes backward" {
  set_time_limit(240s)
  (sloppiness, dawdling, expected): (Int, Int, Str) =
    each((60, 400, "ml delivered"), (80, 1500, "Out of road"), (200, 600, "The bowl is empty"))
  var rng = random.new(1), model = Model {}
  tab = open_rush(frame_rate: each(1, 5))
  while not model.is_ended() {
    change_wheel_if_due(edit model)
    before = cart_place(tab)
    take_step(tab, edit model, edit rng, sloppiness, dawdling)
    expect cart_place(tab) >= before
    expect_same_best(tab, model)
  }

  wait(9s)
  expect ending(tab).ends_with(expected)
  expect (model.soup == 0, model.lead < 0)
    == (expected == "The bowl is empty", expected == "Out of road")
  expect tab.texts(css(".rush-score strong")) == ["{model.humps} of 75 humps, {model.soup} ml left"]
  expect saved_rushes(tab) == only_rush(model.humps, model.soup)
}

// J is pressed at any time during F's hold, and may end before it or be cut off after it.
fn take_turns(tab: BrowserTab, edit model: Model, edit rng: Rng) {
  first = model.ideal() + rng.between(-50, 50)
  next = Model { ..model, cast_in_leg: model.cast_in_leg + 1 }
  second = if rng.below(8) == 0 { rng.below(150) } else { next.ideal() + rng.between(-50, 50) }
  overlap = rng.between(1, first - 1)
  alone = max(second - overlap, 0)
  is_cut_off = alone > 0 and rng.below(4) == 0
  if is_cut_off {
    tab.key_down("f")
    wait(Duration.from_ms(first - overlap))
    tab.key_down("j")
    wait(Duration.from_ms(overlap))
    tab.key_up("f")
    wait(Duration.from_ms(alone))
    tab.hide()
    tab.show()
    tab.key_up("j")
  } else {
    play_holds(tab, [(:key("f"), 0, first), (:key("j"), first - overlap, first - overlap + second)])
  }

  model.pour(first)
  if model.is_ended() or model.is_leg_done() { return }
  if is_cut_off and alone <= model.lead {
    model.lead = min(model.lead + overlap, 3000)
    model.is_running = false
  } else {
    model.pass(alone)
    model.cast(second)
  }

  expect_same_lead(tab, model)
}

test "a rush agrees with the model when two thumbs take turns" {
  set_time_limit(240s)
  var rng = random.new(each(0..4)), model = Model {}
  tab = open_rush(frame_rate: 1)
  while not model.is_ended() {
    change_wheel_if_due(edit model)

    // Dawdling keeps the lead from being full, which would hide a mistake in it.
    pause = rng.below(max(model.lead - 1000, 1))
    wait(Duration.from_ms(pause))
    model.pass(pause)
    take_turns(tab, edit model, edit rng)
    expect_same_best(tab, model)
  }

  wait(9s)
  expect tab.texts(css(".rush-score strong")) == ["{model.humps} of 75 humps, {model.soup} ml left"]
  expect saved_rushes(tab) == only_rush(model.humps, model.soup)
}
