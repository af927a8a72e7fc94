import test_tabs { css, wait }
import ./helpers {
  cast_sides, hold, keystone_holds, news, numbers, open_game, open_keystone, pave, soup,
}

with test_tabs

test "a perfect road spills nothing on a wheel whose first side is short" {
  tab = open_keystone()
  tab.set_frame_rate(4)
  for _ in 0..4 {
    for milliseconds in keystone_holds {
      hold(tab, milliseconds)
      expect news(tab) == "Spot on: to the millisecond"
    }
  }

  wait(4s)
  expect tab.is_visible("500 ml delivered")
}

// The holds were worked out apart from this code.
test "a perfect road spills nothing on any of the rack's lopsided wheels" {
  set_time_limit(120s)
  (name, turns, holds): (Str, Int, List<Int>) = each(
    ("Samosa", 5, [1200, 840, 840]),
    ("Wedge", 5, [1060, 890, 710]),
    ("Wonky", 4, [760, 930, 860, 660]),
    ("Shard", 5, [1170, 650, 730, 1030]),
    ("Potato", 4, [1140, 560, 980, 720, 860]),
  )
  tab = open_game()
  tab.set_frame_rate(2)
  tab.click(name)
  for _ in 0..turns { pave(tab, holds) }
  expect news(tab) == "Spot on: to the millisecond"
  wait(4s)
  expect tab.is_visible("500 ml delivered") and tab.is_visible("{name}, best 500 ml")
}

test "a hump stops growing at one and a half times that side's own hold, and waits to be let go" {
  side = each(0..4)
  tab = open_keystone()
  tab.set_frame_rate(20)
  pave(tab, keystone_holds[..side])
  tab.key_down("space")
  wait(Duration.from_ms(keystone_holds[side] * 3 / 2 - 10))
  expect tab.count(css(".wet")) == 1 and cast_sides(tab).size == side
  expect news(tab) != "That's plenty: Let go to finish it"
  wait(70ms)
  expect news(tab) == "That's plenty: Let go to finish it"
  outline = numbers(tab, ".wet path", "d")
  wait(2s)
  expect numbers(tab, ".wet path", "d") == outline and cast_sides(tab).size == side
  tab.key_up("space")
  expect tab.count(css(".wet")) == 0 and cast_sides(tab).size == side + 1
  expect news(tab) == "Too long: {keystone_holds[side] / 2} ms late"
}

test "the paver stops as soon as the bowl is empty, though the key is still down" {
  tab = open_game()
  wait(4s)  // Until it has rolled in, the cart is too far behind to get there in time.
  pave(tab, [200, 200])
  tab.key_down("space")
  wait(100ms)
  expect soup(tab) != "0 ml" and tab.count(css(".wet, .pouring, .pedal.down")) == 3
  always(
    () => soup(tab) != "0 ml" or tab.count(css(".wet, .pouring, .pedal.down")) == 0,
    () => wait(1300ms),
  )
  expect soup(tab) == "0 ml"

  // Letting go isn't taken for a tap, so the driver's last word is still on the hump that did it.
  tab.key_up("space")
  expect news(tab) == "Too short: 800 ms early"
}
