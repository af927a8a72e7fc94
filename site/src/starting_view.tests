// What's in view when a trip starts.
import test_tabs { BoundingBox, BrowserTab, css, wait }
import ./helpers { is_inside, open_at_size, pave }

with test_tabs

const picture = ".axle .rim, .glass, .flag"

fn is_in_window(tab: BrowserTab, size: (Int, Int), parts: Str) -> Bool {
  window = BoundingBox { x: 0.0, y: 0.0, width: F64(size.0), height: F64(size.1) }
  tab.bounding_boxes(css(parts)).all(box => is_inside(box, window))
}

test "on a small phone on its side, each start has the picture and the pedal in view" {
  set_time_limit(120s)
  tab = open_at_size((568, 320))
  for button in ["Triangle", "Start again", "Lunch rush"] {
    tab.click(button)
    wait(3s)
    expect is_in_window(tab, (568, 320), "{picture}, .pedal, .lead, .rack, .tools")
  }
}

test "in a window that's too small for both, a start has the picture in view" {
  set_time_limit(120s)
  tab = open_at_size((320, 256))
  tab.click("Triangle")
  wait(3s)
  expect is_in_window(tab, (320, 256), picture)
}

// The pedal has to be in view too, unless the window is shorter than the way down to it.
fn expect_ready_to_play(tab: BrowserTab, size: (Int, Int)) {
  (stage, pedal) = (tab.bounding_box(css(".stage")), tab.bounding_box(css(".pedal")))
  expect is_in_window(tab, size, "{picture}, .lead, .gauge") and tab.is_focused(css(".pedal"))
  expect is_in_window(tab, size, ".pedal") or pedal.y + pedal.height - stage.y > F64(size.1)
  expect not tab.overflows_horizontally(css("html"))
}

test "at any size, a start has the picture in view, and the pedal if there's room" {
  set_time_limit(240s)
  tab = open_at_size((1280, 800))
  tab.click(each("Potato", "Lunch rush"))

  // These are common sizes, and those on each side of the style sheet's limits.
  for width in [320, 360, 527, 528, 568, 576, 705, 1280] {
    for height in [180, 256, 320, 480, 513, 640] {
      tab.resize(width, height)
      tab.press("r")
      wait(1s)  // The cart rolls in meanwhile.
      expect_ready_to_play(tab, (width, height))
    }
  }
}

test "a start from the workshop or the result has the picture in view, and the pedal if it fits" {
  set_time_limit(240s)
  size = each((320, 256), (320, 480), (568, 320))
  tab = open_at_size(size)
  tab.click("Workshop")
  tab.click("Pave its road")
  wait(1s)
  expect_ready_to_play(tab, size)

  pave(tab, List.filled(4, 200))
  wait(6s)
  tab.click("Try again")
  wait(1s)
  expect_ready_to_play(tab, size)
}
