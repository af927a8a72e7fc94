// The wheel is reshaped only by a press that takes hold of it. Any other swipe scrolls.
import test_tabs { BrowserTab, css }
import ../helpers { numbers, open_at_size }

with test_tabs

fn open_on_phone(sides: Int) -> BrowserTab {
  tab = open_at_size((360, 640))
  tab.click("Workshop")
  tab.press_in("{sides} sides", "enter")
  tab
}

fn corners(tab: BrowserTab) -> List<F64> { numbers(tab, ".board .rim", "d") }
fn board_top(tab: BrowserTab) -> F64 { tab.bounding_box(css(".board svg")).y }

// Points are in the board's own units, with y pointing down.
fn swipe_up(tab: BrowserTab, x: F64, y: F64, distance: F64) {
  tab.finger_down(css(".board svg"), x, y)
  tab.finger_move(css(".board svg"), x, y - distance)
  tab.finger_up()
}

// The first point is (295, 325) in the window, and the swipe is 120 pixels long.
test "a swipe from outside the ring, or from between it and the wheel, scrolls the workshop" {
  set_time_limit(120s)
  (x, y) = each((135.0, 137.0), (0.0, 110.0))
  tab = open_on_phone(6)
  (shape, top) = (corners(tab), board_top(tab))
  swipe_up(tab, x, y, 140.0)
  expect corners(tab) == shape and board_top(tab) < top - 60.0
  tab.reload()
  tab.click("Workshop")
  expect corners(tab) == shape
}
