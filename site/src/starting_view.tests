// What's in view when a trip starts.
import test_tabs { BoundingBox, BrowserTab, css, wait }
import ./helpers { is_inside, open_at_size }

with test_tabs

const picture = ".axle .rim, .glass, .flag"

fn is_in_view(tab: BrowserTab, size: (Int, Int), parts: Str) -> Bool {
  window = BoundingBox { x: 0.0, y: 0.0, width: F64(size.0), height: F64(size.1) }
  tab.bounding_boxes(css(parts)).all(box => is_inside(box, window))
}

test "on a small phone on its side, each start has the picture and the pedal in view" {
  set_time_limit(120s)
  tab = open_at_size((568, 320))
  for button in ["Triangle", "Start again", "Lunch rush"] {
    tab.click(button)
    wait(3s)
    expect is_in_view(tab, (568, 320), "{picture}, .pedal, .lead, .rack, .tools")
  }
}

test "in a window that's too small for both, a start has the picture in view" {
  set_time_limit(120s)
  tab = open_at_size((320, 256))
  tab.click("Triangle")
  wait(3s)
  expect is_in_view(tab, (320, 256), picture)
}
