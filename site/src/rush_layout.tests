import test_tabs { BoundingBox, BrowserTab, css, wait }
import ./helpers {
  is_inside, is_trace_below_face, lead, open_at_size, pave, progress, rush_holds, rush_link,
}

with test_tabs

const sizes = [(1280, 800), (360, 640), (844, 390)]

fn expect_all_in_view(tab: BrowserTab) {
  for (width, height) in sizes {
    tab.resize(width, height)
    window = BoundingBox { x: 0.0, y: 0.0, width: F64(width), height: F64(height) }
    for box in tab.bounding_boxes(css(".stage, .lead, .progress, .pedal, .rush")) {
      expect is_inside(box, window)
    }

    stage = tab.bounding_box(css(".stage"))
    words = tab.bounding_boxes(css(".heads-up h2, .date, .progress, .lead, .gauge"))
    for box in tab.bounding_boxes(css(".axle .rim, .glass, .wet, .chalk")) {
      expect is_inside(box, stage) and not words.any(it => it.overlaps(box))
    }

    expect tab.count(css(".wet")) == 1 and is_trace_below_face(tab)
  }
}

// Looks during a leg's first hold, and then in a later one that leaves half a second.
fn expect_in_view_through_leg(tab: BrowserTab, holds: [Int]) {
  tab.key_down("space")
  expect lead(tab) == "3.0 s"
  expect_all_in_view(tab)
  wait(Duration.from_ms(holds[0]))
  tab.key_up("space")

  // A paver that never pauses is as far ahead as one thumb can get it.
  pave(tab, holds[1..])
  tab.key_down("space")
  wait(Duration.from_ms(holds[0]))
  expect_all_in_view(tab)
  tab.key_up("space")

  tab.set_frame_rate(4)
  wait(Duration.from_ms(2700 - holds[1]))
  tab.set_frame_rate(25)
  wait(300ms)
  tab.key_down("space")
  wait(Duration.from_ms(holds[1] - 500))
  expect lead(tab) == "0.5 s"
  expect_all_in_view(tab)
  tab.set_frame_rate(1)
  wait(500ms)
  tab.key_up("space")
}

test "on legs 1 and 6 the wheel, the bowl, the wet hump, the lead and the pedal are in view together" {
  set_time_limit(600s)
  tab = open_at_size((844, 390))
  tab.visit(rush_link)
  tab.set_frame_rate(1)
  for leg, holds in rush_holds {
    expect progress(tab).starts_with("Leg {leg + 1} of 6")
    if leg is 0 | 5 { expect_in_view_through_leg(tab, holds) }
    if leg == 5 { break }
    pave(tab, (holds + holds + holds)[if leg == 0 { 6 } else { 0 }..])
    wait(5s)
  }
}

test "the rack's nine buttons fit a small phone either way up" {
  set_time_limit(120s)
  tab = open_at_size(each((320, 568), (576, 320), (740, 360)))
  expect not tab.overflows_horizontally(css("html, .rush"))
}
