// Presses that are under way as the result appears.
import test_tabs { BrowserTab, becomes_true, css, role, wait }
import ./helpers { ending, open_at_size, pave, progress, rush_link, touch_at }

with test_tabs

fn wait_for_result(tab: BrowserTab) {
  expect tab.count(css(".result")) == 0
  expect becomes_true(10s, () => tab.count(css(".result")) == 1)
}

fn is_on(tab: BrowserTab, button: Str, x: F64, y: F64) -> Bool {
  box = tab.bounding_box(button)
  box.x < x < box.x + box.width and box.y < y < box.y + box.height
}

test "lifting the finger that was pouring as the road ran out leaves the result, and a tap doesn't" {
  set_time_limit(120s)
  tab = open_at_size((360, 640))
  tab.visit(rush_link)
  for number in 1..=6 {
    if number > 1 { wait(1s) }
    expect tab.count(css(".result")) == 0
    touch_at(tab, 128.0, 333.0)
    wait(1s)
    if number == 6 { expect is_on(tab, "Try again", 128.0, 333.0) }
    tab.finger_up()
  }

  expect ending(tab) == "Out of road" and progress(tab).ends_with("4 of 75 humps")
  tab.tap("Try again")
  expect ending(tab) == "" and progress(tab).ends_with("0 of 75 humps")
}

test "a finger that's lifted from where Next has appeared doesn't start the Crouton" {
  set_time_limit(120s)
  tab = open_at_size((360, 640))
  pave(tab, List.filled(12, 1000))
  touch_at(tab, 129.0, 306.0)
  wait_for_result(tab)
  wait(200ms)
  expect is_on(tab, "Next: Crouton", 129.0, 306.0)
  tab.finger_up()
  expect ending(tab) == "500 ml delivered"
}
