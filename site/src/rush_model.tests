// Plays random holds, pauses and interruptions through a lunch rush, and compares the page with a
// model that's written from README.md. The model calls none of the game's code, and has no frames.
import random { Rng }
import test_tabs { BrowserTab, css, wait }
import ./helpers { ending, hold, lead, numbers, open_rush, rush_holds }

with test_tabs

data Model {
  leg: Int = 0,
  cast_in_leg: Int = 0,
  humps: Int = 0,
  soup: Int = 500,
  lead: Int = 3000,
  is_running: Bool = false,
}

fn Model.ideal(self) -> Int { rush_holds[@leg][@cast_in_leg % rush_holds[@leg].size] }
fn Model.is_ended(self) -> Bool { @lead < 0 or @soup == 0 or @humps == 75 }

fn Model.pass(edit self, milliseconds: Int) {
  if @is_running { @lead -= milliseconds }
}

fn Model.pour(edit self, held: Int) {
  @is_running = true
  @pass(held)
  if @lead < 0 or held < 150 { return }
  error = min(held, @ideal() * 3 / 2) - @ideal()
  @soup = max(@soup - max(error.abs() - 38, 0) / 3, 0)
  @lead = min(@lead + @ideal() + 600 - 100 * @leg, 3000)
  @humps += 1
  @cast_in_leg += 1
}

fn take_step(tab: BrowserTab, edit model: Model, edit rng: Rng, sloppiness: Int, dawdling: Int) {
  match rng.below(20) {
    0..=3 => {
      pause = rng.below(dawdling)
      wait(Duration.from_ms(pause))
      model.pass(pause)
      return
    }
    4 => {
      held = rng.below(1500)
      tab.key_down("space")
      wait(Duration.from_ms(held))
      tab.hide()
      wait(5s)
      tab.show()
      tab.key_up("space")
      if held > model.lead { model.lead = -1 }
      model.is_running = false
    }
    5 => {
      tab.press("?")
      wait(4s)
      tab.press("escape")
      model.is_running = false
    }
    roll => {
      held = if roll == 6 {
        rng.below(150)
      } else {
        model.ideal() + rng.between(-sloppiness, sloppiness)
      }

      hold(tab, held)
      model.pour(held)
    }
  }

  if not model.is_ended() {
    shown = lead(tab).replace(" s", "").to_float() else panic("the lead is shown")
    expect (shown * 1000.0).is_near(F64(model.lead), 50.001)
  }
}

fn cart_place(tab: BrowserTab) -> F64 { numbers(tab, ".scene .axle", "transform")[0] }

// With this seed the three players are served, run out of road, and empty the bowl.
test "a rush agrees with a plain model, at any frame rate, and its cart never goes backward" {
  set_time_limit(240s)
  (sloppiness, dawdling, expected): (Int, Int, Str) =
    each((60, 400, "ml delivered"), (80, 1500, "Out of road"), (200, 600, "The bowl is empty"))
  var rng = random.new(1), model = Model {}
  tab = open_rush(frame_rate: each(1, 5))
  while not model.is_ended() {
    if model.cast_in_leg == 3 * rush_holds[model.leg].size {
      wait(5s)
      model = Model { leg: model.leg + 1, humps: model.humps, soup: model.soup }
    }

    before = cart_place(tab)
    take_step(tab, edit model, edit rng, sloppiness, dawdling)
    expect cart_place(tab) >= before
  }

  wait(9s)
  expect ending(tab).ends_with(expected)
  expect (model.soup == 0, model.lead < 0)
    == (expected == "The bowl is empty", expected == "Out of road")
  expect tab.texts(css(".rush-score strong")) == ["{model.humps} of 75 humps, {model.soup} ml left"]
}
