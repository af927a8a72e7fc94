// Presses that are under way as the result appears.
import test_tabs { BrowserTab, css, role, wait }
import ./helpers { bests_slot, ending, open_at_size, pave, progress, rush_link, touch_at }

with test_tabs

// Gives how long that took, to within 50 ms.
fn wait_for_result(tab: BrowserTab) -> Duration {
  var waited = 0ms
  while tab.count(css(".result")) == 0 {
    expect waited < 10s
    wait(50ms)
    waited += 50ms
  }

  waited
}

fn is_on(tab: BrowserTab, button: Str, x: F64, y: F64) -> Bool {
  box = tab.bounding_box(button)
  box.x < x < box.x + box.width and box.y < y < box.y + box.height
}

test "lifting the finger that was pouring as the road ran out leaves the result, and a tap doesn't" {
  set_time_limit(120s)
  tab = open_at_size((360, 640))
  tab.visit(rush_link)
  for number in 1..=6 {
    if number > 1 { wait(1s) }
    expect tab.count(css(".result")) == 0
    touch_at(tab, 128.0, 333.0)
    wait(1s)
    if number == 6 { expect is_on(tab, "Try again", 128.0, 333.0) }
    tab.finger_up()
  }

  expect ending(tab) == "Out of road" and progress(tab).ends_with("4 of 75 humps")
  tab.tap("Try again")
  expect ending(tab) == "" and progress(tab).ends_with("0 of 75 humps")
}

test "a finger that's lifted from where Next has appeared doesn't start the Crouton" {
  set_time_limit(120s)
  tab = open_at_size((360, 640))
  pave(tab, List.filled(12, 1000))
  touch_at(tab, 129.0, 306.0)
  _ = wait_for_result(tab)
  wait(200ms)
  expect is_on(tab, "Next: Crouton", 129.0, 306.0)
  tab.finger_up()
  expect ending(tab) == "500 ml delivered"
}

type Ending = delivered | empty_bowl | out_of_road

// The frames after the last hold are close together, so each game's result comes at nearly one
// time.
fn play(tab: BrowserTab, end: Ending) {
  tab.set_frame_rate(2)
  tab.visit(if end == :out_of_road { rush_link } else { "/" })
  match end {
    :delivered => pave(tab, List.filled(12, 1000))
    :empty_bowl => pave(tab, [200, 200])
    :out_of_road => pave(tab, [1000])
  }

  tab.set_frame_rate(20)
}

// All that one of the result's buttons can change.
fn standing(tab: BrowserTab) -> (Text, Int, Int) {
  (ending(tab), tab.count(role(:dialog)), tab.count(css(".toast")))
}

// A first game shows when and where the buttons will appear, and each later one tries one of them.
test "every button ignores a finger from before the result, however long it's down, and takes the next" {
  set_time_limit(240s)
  (size, end, before, after): ((Int, Int), Ending, Duration, Duration) = each(
    ((360, 640), :delivered, 150ms, 100ms),
    ((360, 640), :out_of_road, 1s, 2s),
    ((844, 390), :empty_bowl, 200ms, 800ms),
    ((1280, 800), :out_of_road, 150ms, 200ms),
  )
  tab = open_at_size(size)
  play(tab, end)
  delay = wait_for_result(tab)
  untouched = standing(tab)
  for button in tab.bounding_boxes(css(".result button")) {
    (x, y) = (button.x + button.width / 2.0, button.y + button.height / 2.0)
    tab.store(:local, bests_slot, none)
    play(tab, end)
    wait(delay - before)
    expect tab.count(css(".result")) == 0
    touch_at(tab, x, y)
    wait(before + after)
    expect standing(tab) == untouched
    tab.finger_up()
    expect standing(tab) == untouched

    touch_at(tab, x, y)
    tab.finger_up()
    expect standing(tab) != untouched
  }
}
