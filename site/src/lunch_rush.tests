import test_tabs { BrowserTab, becomes_true, css, wait }
import ./helpers {
  cart_place, cast_sides, ending, hold, lead, news, numbers, open_rush, pave, pave_legs,
  pave_with_pauses, progress, rush_holds, soup, square_hump_width,
}

with test_tabs

test "the lead waits for a press, and so does the next leg, which ignores one that began earlier" {
  set_time_limit(120s)
  tab = open_rush()
  wait(1m)
  expect lead(tab) == "3.0 s" and soup(tab) == "500 ml"
  for hump in 0..12 {
    hold(tab, 1000)
    expect lead(tab) == "3.0 s"
    wait(if hump < 11 { 600ms } else { 100ms })
  }

  tab.key_down("space")
  always(
    () => tab.count(css(".wet")) == 0,
    () => for _ in 0..12 {
      wait(500ms)
      tab.key_repeat("space")
    },
  )
  tab.key_up("space")
  wait(1m)
  expect progress(tab) == "Leg 2 of 6, the Triangle · 12 of 75 humps" and cast_sides(tab).is_empty()
  expect tab.texts(css(".sides strong")) == ["1.18 s", "1.18 s", "1.18 s"]
  expect lead(tab) == "3.0 s"
    and soup(tab) == "500 ml"
    and news(tab) == "New wheel: Hold to set off"
}

test "long pauses use up the lead, and the hump that it runs out in isn't cast" {
  tab = open_rush(frame_rate: 20)
  for expected in ["3.0 s", "2.6 s", "2.2 s", "1.8 s"] {
    hold(tab, 1000)
    expect lead(tab) == expected
    wait(1s)
  }

  tab.key_down("space")
  wait(800ms)
  expect tab.count(css(".wet")) == 1
  wait(60ms)
  expect tab.count(css(".wet")) == 0 and lead(tab) == "0.0 s"
  expect news(tab) == "Out of road: The cart caught up"
  wait(140ms)
  tab.key_up("space")
  wait(3s)
  expect ending(tab) == "Out of road" and tab.count(css(".result .earned")) == 0
  expect progress(tab) == "Leg 1 of 6, the Square · 4 of 75 humps" and soup(tab) == "500 ml"

  // The bowl is still on its tray, and the cart at the end of the fourth hump.
  expect numbers(tab, ".bowl", "transform")[..2] == [0.0, -118.41]
  expect cart_place(tab).is_near(4.0 * square_hump_width, 0.01)
}

test "a release at the lead's last millisecond is in time, and a later one isn't, at any frame rate" {
  set_time_limit(120s)
  tab = open_rush(frame_rate: each(60, 2))
  pave_with_pauses(tab, [1000, 1000], 2000ms)
  expect cast_sides(tab) == ["1", "2"] and lead(tab) == "1.6 s"

  tab.press("r")
  pave_with_pauses(tab, [1000, 1000], 2001ms)
  wait(3s)
  expect ending(tab) == "Out of road" and progress(tab).ends_with("· 1 of 75 humps")
}

test "humps that empty the bowl are the ending, even if the lead runs out before the cart is drawn there" {
  tab = open_rush(frame_rate: each(1, 20))
  pave(tab, [200, 200, 200])
  always(() => not news(tab).contains("Out of road"), () => wait(8s))
  expect ending(tab) == "The bowl is empty" and tab.texts(css(".strip .loss")) == ["−254", "−246"]
  expect progress(tab).ends_with("· 2 of 75 humps")
}

test "the cart never stands still while the lead runs, and is nearer the paver as that shrinks" {
  tab = open_rush(frame_rate: 10)
  pave(tab, [1000, 1400, 700])
  var last = cart_place(tab)
  for _ in 0..29 {
    wait(100ms)
    expect last < cart_place(tab) < 3.1 * square_hump_width
    last = cart_place(tab)
  }

  expect 3.1 * square_hump_width - last < 15.0
}

test "the next wheel comes within five seconds, even after the longest humps at a frame a second" {
  tab = open_rush(frame_rate: 1)
  pave(tab, List.filled(9, 1000) + [1500, 1500, 1500])
  expect becomes_true(5s, () => progress(tab).starts_with("Leg 2 of 6"))
  expect soup(tab) == "38 ml"
}

test "a leg's last hump can empty the bowl, and then no wheel is changed" {
  tab = open_rush(frame_rate: 2)
  pave(tab, List.filled(10, 1000) + [200, 200])
  wait(8s)
  expect ending(tab) == "The bowl is empty"
  expect progress(tab) == "Leg 1 of 6, the Square · 12 of 75 humps"
}

test "each leg shows its own holds, starts on side 1, and is chalked for two turns" {
  set_time_limit(240s)
  tab = open_rush(frame_rate: 1)
  for leg, holds in rush_holds {
    expect progress(tab).starts_with("Leg {leg + 1} of 6")
    expect tab.count(css(".spare")) == Int(leg < 5)
      and tab.count(css(".tablecloth")) == Int(leg == 5)
    expect tab.texts(css(".sides strong"))
      == holds.map(it => "{it / 1000}.{(it % 1000 / 10).zero_pad(2)} s")
    for hump, milliseconds in holds + holds + holds {
      expect tab.texts(css(".sides [aria-current=step] small")) == ["Side {hump % holds.size + 1}"]
      expect tab.count(css(".chalk")) == Int(hump < 2 * holds.size)
      hold(tab, milliseconds)
      expect news(tab) == "Spot on: to the millisecond"
    }

    wait(5s)
  }

  wait(2s)
  expect ending(tab) == "500 ml delivered" and tab.count(css(".result .earned")) == 3
}

test "in a leg's last turn the chalk comes back for a side that spilled, and for no other" {
  tab = open_rush(frame_rate: 2)
  var chalked = List<Int>()
  for hump in 1..=12 {
    if tab.count(css(".chalk")) > 0 { chalked.push(hump) }
    hold(tab, if hump == 6 { 1100 } else { 1000 })
  }

  expect chalked == [1, 2, 3, 4, 5, 6, 7, 8, 10]
  wait(5s)
  expect progress(tab).starts_with("Leg 2 of 6") and soup(tab) == "480 ml"
}

test "the pedal keeps the focus from one leg to the next, so Enter can go on holding it" {
  set_time_limit(120s)
  tab = open_rush(frame_rate: 2)
  tab.focus(css(".pedal"))
  pave_legs(tab, rush_holds[..1])
  tab.key_down("enter")
  wait(1180ms)
  tab.key_up("enter")
  expect cast_sides(tab) == ["1"] and tab.is_focused(css(".pedal"))
}
