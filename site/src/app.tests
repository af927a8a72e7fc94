import test_tabs { BrowserTab, becomes_true, css, wait }
import ./helpers {
  attribute, cart_place, cast_sides, curve_end, hold, numbers, open_game, pave, soup,
  square_hump_width,
}

with test_tabs

test "the cart rolls in on a perfect road, and waits on its last hump with a side lying flat" {
  tab = open_game()
  wait(5s)
  expect tab.attribute(css(".scene .axle"), "transform") == "translate(-62.58 0.00)"
  expect tab.attribute(css(".scene .wheel"), "transform") == "rotate(-90.00)"
}

fn is_level(tab: BrowserTab) -> Bool {
  numbers(tab, ".scene .axle", "transform")[1] == 0.0
    and numbers(tab, ".bowl", "transform")[2] == 0.0
}

test "on a perfectly timed road the axle and the bowl stay level on every frame" {
  set_time_limit(120s)
  tab = open_game()
  tab.set_frame_rate(20)
  always(
    () => is_level(tab) and soup(tab) == "500 ml" and tab.count(css(".drop")) == 0,
    () => {
      pave(tab, [1000, 1000, 1000, 1000, 1000])
      wait(4s)
    },
  )

  // The cart has come to the middle of the fifth hump.
  expect cart_place(tab).is_near(4.5 * square_hump_width, 0.01)
}

test "a small error jolts the cart and spills nothing" {
  tab = open_game()
  hold(tab, 1030)
  expect becomes_true(2s, () => numbers(tab, ".bowl", "transform")[2].abs() > 1.0)
  wait(4s)
  expect soup(tab) == "500 ml" and tab.count(css(".puddle")) == 0
}

test "even a millisecond's error rocks the bowl, whichever way it's out" {
  tab = open_game()
  tab.set_frame_rate(20)
  hold(tab, each(999, 1001))
  expect becomes_true(2s, () => numbers(tab, ".bowl", "transform")[2] != 0.0)
}

test "a long hump lifts the axle and its trace, and spills when the cart gets there" {
  set_time_limit(120s)
  tab = open_game()
  hold(tab, 1190)
  expect soup(tab) == "500 ml"
  expect becomes_true(2s, () => tab.count(css(".drop")) > 0)
  wait(4s)
  expect soup(tab) == "450 ml" and tab.count(css(".puddle")) == 1
  expect attribute(tab, ".gauge-track div", "style").contains("width: 90%")
  expect numbers(tab, ".soup", "transform")[1] == -47.0

  // The hump's 29.41 of height has grown by 1.19 squared, and SVG's y points down.
  expect numbers(tab, ".scene .axle", "transform")[1] == -12.24
  expect numbers(tab, ".traces g:last-child .trace", "d")[curve_end..] == [74.47, -12.24]
}

test "the bowl can run dry in the middle of a hold, which then casts nothing" {
  tab = open_game()
  wait(4s)  // Until it has rolled in, the cart is too far behind to get there in time.
  pave(tab, [200, 200])
  hold(tab, 1450)
  wait(4s)
  expect soup(tab) == "0 ml" and cast_sides(tab) == ["1", "2"]
}

test "the game fits a phone either way up, with the pedal on the screen" {
  set_time_limit(120s)
  (width, height) = each((360, 640), (740, 360))
  tab = open_game()
  tab.resize(width, height)
  tab.click("Potato")
  pedal = tab.bounding_box(css(".pedal"))
  expect not tab.overflows_horizontally(css("html")) and pedal.y + pedal.height <= F64(height)
}

test "nothing that's pressed at random breaks the page" {
  set_time_limit(240s)
  tab = open_game()
  tab.set_frame_rate(2)
  tab.run_random_steps(60)
}
