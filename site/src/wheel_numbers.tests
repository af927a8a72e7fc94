import test_tabs { BoundingBox, BrowserTab, css, wait }
import ./helpers {
  curve_end, hold, is_trace_below_face, numbers, open_at_size, pave_legs, progress, rush_holds,
  rush_link,
}

with test_tabs

fn has_middle_inside(box: BoundingBox, frame: BoundingBox) -> Bool {
  frame.x < box.x + box.width / 2.0 < frame.x + frame.width
    and frame.y < box.y + box.height / 2.0 < frame.y + frame.height
}

// Only the cook's head and the bubble are painted after the numbers, and they keep clear.
fn expect_numbers_on_top(tab: BrowserTab, sides: Int) {
  expect tab.texts(css(":has(.hub) ~ .traces ~ .wheel-numbers text"))
    == List.filled_by(sides, side => "{side + 1}")
  expect tab.count(css(".wheel-numbers ~ :not(.cook-head, .callout)")) == 0
  expect numbers(tab, ".traces g:last-child .trace", "d")[curve_end..]
    == numbers(tab, ".scene .axle", "transform")

  for (width, height) in [(1280, 800), (360, 640)] {
    tab.resize(width, height)
    slices = tab.bounding_boxes(css(".axle .slice"))
    others = tab.bounding_boxes(css(".frame + .hub, .cook-head, .callout"))
    for side, number in tab.bounding_boxes(css(".wheel-numbers text")) {
      expect has_middle_inside(number, slices[side]) and not others.any(it => it.overlaps(number))
    }

    expect others.size == 3 and is_trace_below_face(tab)
  }
}

// The cart is behind the paver, so it takes more than a turn's humps to roll it through one.
fn expect_numbers_on_top_through_a_turn(tab: BrowserTab, holds: [Int]) {
  for milliseconds in holds + holds {
    hold(tab, milliseconds)
    expect_numbers_on_top(tab, holds.size)
  }
}

test "the wheel's numbers turn with their slices, over the trace and the handle" {
  set_time_limit(240s)
  (name, holds): (Str, List<Int>) =
    each(("Square", [1000, 1000, 1000, 1000]), ("Potato", [1140, 560, 980, 720, 860]))
  tab = open_at_size((1280, 800))
  tab.click(name)
  expect_numbers_on_top_through_a_turn(tab, holds)
}

test "the numbers of a rush's last wheel turn with their slices, over the trace and the handle" {
  set_time_limit(600s)
  tab = open_at_size((360, 640))
  tab.visit(rush_link)
  tab.set_frame_rate(1)
  pave_legs(tab, rush_holds[..5])
  expect progress(tab).starts_with("Leg 6 of 6")
  expect_numbers_on_top_through_a_turn(tab, rush_holds[5])
}
