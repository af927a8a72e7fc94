// The wheel is reshaped only by a press that takes hold of it. Any other swipe scrolls.
import random
import test_tabs { BrowserTab, css }
import ../helpers { corners, draft_slot, open_at_size }

with test_tabs

fn open_on_phone(sides: Int) -> BrowserTab {
  tab = open_at_size((360, 640))
  tab.click("Workshop")
  tab.press_in("{sides} sides", "enter")
  tab
}

fn board_top(tab: BrowserTab) -> F64 { tab.bounding_box(css(".board svg")).y }

// Points are in the board's own units, with y pointing down.
fn swipe_up(tab: BrowserTab, x: F64, y: F64, distance: F64) {
  tab.finger_down(css(".board svg"), x, y)
  tab.finger_move(css(".board svg"), x, y - distance)
  tab.finger_up()
}

// The first point is (295, 325) in the window, and the swipe is 120 pixels long.
test "a swipe from outside the ring, or from between it and the wheel, scrolls the workshop" {
  set_time_limit(120s)
  (x, y) = each((135.0, 137.0), (0.0, 110.0))
  tab = open_on_phone(6)
  (shape, top) = (corners(tab), board_top(tab))
  swipe_up(tab, x, y, 140.0)
  expect corners(tab) == shape and board_top(tab) < top - 60.0
  tab.reload()
  tab.click("Workshop")
  expect corners(tab) == shape
}

type Grab = nothing | corner | whole

// What a press should take hold of, from the corners as they're drawn. It's on the wheel if a line
// from it to the right crosses just one side.
fn grab_at(shape: [F64], x: F64, y: F64) -> Grab {
  var crossings = 0
  for i in 0..shape.size by 2 {
    (x1, y1) = (shape[i], shape[i + 1])
    (x2, y2) = (shape[(i + 2) % shape.size], shape[(i + 3) % shape.size])
    if (x - x1).hypot(y - y1) <= 24.0 { return :corner }
    if (y1 > y) != (y2 > y) and x < x1 + (x2 - x1) * (y - y1) / (y2 - y1) { crossings += 1 }
  }

  if crossings == 1 { :whole } else { :nothing }
}

// A press lands on a whole pixel, and the rim is 3 units thick, so a point by an edge proves
// nothing.
fn is_clearly(grab: Grab, shape: [F64], x: F64, y: F64) -> Bool {
  [(3.0, 0.0), (-3.0, 0.0), (0.0, 3.0), (0.0, -3.0)].all(
    ((dx, dy)) => grab_at(shape, x + dx, y + dy) == grab
  )
}

// Each of these wheels has room to slide up, and so has each of its corners.
test "a drag from anywhere moves just what it took hold of, and a finger scrolls if that's nothing" {
  set_time_limit(240s)
  code = each("-62.-52_104.-52_-2.60", "-88.-62_104.-48_66.38_-22.86")
  is_finger = each(true, false)
  var rng = random.new(code.size + Int(is_finger))
  tab = open_on_phone(3)
  for grab in [Grab.nothing, :corner, :whole].flat_map(it => [it; 5]) {
    tab.press("escape")
    tab.store(:local, draft_slot, "\"{code}\"")
    tab.press("w")
    (shape, top) = (corners(tab), board_top(tab))
    var x = 999.0, y = 999.0
    while x == 999.0 or not is_clearly(grab, shape, x, y) {
      x = F64(rng.between(-145, 145))
      y = F64(rng.between(-145, 145))
    }

    if is_finger {
      swipe_up(tab, x, y, 60.0)
    } else {
      tab.point_at(css(".board svg"), x, y)
      tab.pointer_down()
      tab.point_at(css(".board svg"), x, y - 60.0)
      tab.pointer_up()
    }

    after = corners(tab)
    moved = List.filled_by(shape.size, i => after[i] != shape[i]).count(it => it)
    expect moved == match grab {
      :nothing => 0
      :corner => 1
      :whole => shape.size / 2
    }

    expect (board_top(tab) < top) == (is_finger and grab == :nothing)
  }
}
