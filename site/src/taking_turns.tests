import test_tabs { BrowserTab, css, open_tab, role, wait }
import ./helpers {
  Ear, Thumb, cast_sides, curve_end, ending, hold, lead, news, numbers, open_game, open_rush,
  open_with_touch, pave, play_holds, progress, put_down, rush_holds, rush_link, soup,
}
import ./speaker { Speaker }

with test_tabs

const f = Thumb.key("f")
const j = Thumb.key("j")
const space = Thumb.key("space")

fn next_side(tab: BrowserTab) -> Text {
  tab.texts(css(".sides [aria-current=step] small")).join("")
}

// The hump that would come next starts where it does on an ideal road, only if no hold was out.
fn expect_three_ideal_humps_on_the_wedge(tab: BrowserTab, first: Thumb, second: Thumb) {
  tab.set_frame_rate(4)
  tab.click("Wedge")
  pave(tab, [1060, 890, 710])
  ideal_end = numbers(tab, ".paver-place", "transform")

  tab.press("r")
  play_holds(tab, [(first, 0, 1060), (second, 1000, 1890), (first, 1850, 2560)])
  wait(4s)
  expect numbers(tab, ".paver-place", "transform") == ideal_end
  expect cast_sides(tab) == ["1", "2", "3"] and soup(tab) == "500 ml"
}

test "two keys can take turns, or a key and the mouse" {
  set_time_limit(120s)
  (first, second) = each((f, j), (space, Thumb.mouse(".scene")), (Thumb.mouse(".pedal"), space))
  expect_three_ideal_humps_on_the_wedge(open_game(), first, second)
}

test "two fingers can take turns, on the picture or the pedal" {
  set_time_limit(120s)
  tab = open_with_touch()
  (first, second) = each((".scene", ".scene"), (".scene", ".pedal"), (".pedal", ".pedal"))
  expect_three_ideal_humps_on_the_wedge(tab, :finger(first, 1), :finger(second, 2))
}

test "the second hold's wet hump and hum take over, as far along as it has been held"
    with Speaker = Ear {} {
  tab = open_tab("/")
  tab.set_frame_rate(100)
  tab.click("Wedge")
  tab.key_down("f")
  wait(800ms)
  tab.key_down("j")
  wait(200ms)
  expect tab.texts(css(".wet text")) == ["1"] and Speaker.hums.map(hum => hum.from) == [165.0]
  wait(60ms)
  tab.key_up("f")
  expect news(tab) == "Spot on: to the millisecond"
  wait(140ms)
  expect tab.texts(css(".wet text")) == ["2"] and Speaker.hums.size == 1

  // The paver casts a unit in 8 ms, and a frame is up to 10 ms old.
  wet = numbers(tab, ".wet path", "d")
  expect (wet[curve_end] - wet[0]).is_near(400.0 / 8.0, 1.5)

  // It had been held for 260 ms when its hum began, and can be for 1,335.
  hum = Speaker.hums[0]
  expect hum.from.is_near(197.584, 0.001) and hum.to.is_near(416.255, 0.001) and hum.length == 1.075

  tab.press("?")
  wait(660ms)
  tab.key_up("j")
  expect news(tab) == "Too long: 170 ms late" and Speaker.hums.is_empty()
  wait(4s)
  expect soup(tab) == "456 ml" and tab.count(role(:dialog)) == 0
}

test "a third press does nothing, then or later" {
  tab = open_game()
  tab.set_frame_rate(4)
  play_holds(tab, [(f, 0, 1000), (j, 950, 1950), (space, 980, 2100)])
  wait(4s)
  expect cast_sides(tab) == ["1", "2"] and news(tab) == "Spot on: to the millisecond"
  expect soup(tab) == "500 ml" and next_side(tab) == "Side 3"
}

test "hiding the tab cuts off both holds" with Speaker = Ear {} {
  tab = open_tab("/")
  tab.set_frame_rate(4)
  tab.key_down("f")
  wait(900ms)
  tab.key_down("j")
  wait(50ms)
  tab.hide()
  tab.show()
  for key in ["f", "j"] {
    wait(500ms)
    tab.key_repeat(key)
    expect Speaker.hums.is_empty() and tab.count(css(".wet")) == 0
    tab.key_up(key)
  }

  expect cast_sides(tab).is_empty() and next_side(tab) == "Side 1"
}

test "a second hold that's let go first is cast after the first, at its own length" {
  tab = open_game()
  tab.set_frame_rate(4)
  tab.click("Potato")
  play_holds(tab, [(f, 0, 1140), (j, 300, 890), (space, 900, 1100)])
  expect cast_sides(tab) == ["1", "2"] and news(tab) == "Close enough: 30 ms late"
  expect tab.count(css(".wet")) == 0
}

test "a second hold during the road's last hump is dropped, and its Space presses no button"
    with Speaker = Ear {} {
  tab = open_tab("/")
  tab.set_frame_rate(2)
  pave(tab, List.filled(11, 1000))
  play_holds(tab, [(f, 0, 1000), (space, 950, 8000)])
  expect tab.is_visible("500 ml delivered") and tab.is_visible("12 of 12 humps")
  expect Speaker.hums.is_empty()
}

test "a bowl that empties takes both holds with it" {
  tab = open_game()
  wait(4s)
  pave(tab, [200, 200])
  play_holds(tab, [(f, 0, 1450), (j, 100, 1500)])
  wait(4s)
  expect soup(tab) == "0 ml" and cast_sides(tab) == ["1", "2"]
}

test "a canceled touch cuts off the hold after its own, and not the one before" {
  set_time_limit(120s)
  is_touch_first = each(true, false)
  tab = open_with_touch()
  tab.set_frame_rate(4)
  if not is_touch_first { tab.key_down("f") }
  tab.finger_down(css(".pedal"), 20.0, 20.0)
  if is_touch_first { tab.key_down("f") }
  wait(500ms)
  tab.cancel_touch()
  wait(500ms)
  tab.key_up("f")
  expect tab.count(css(".wet")) == 0 and cast_sides(tab).size == Int(not is_touch_first)
  expect news(tab)
    == if is_touch_first {
      "Interrupted: Pour that one again"
    } else {
      "Spot on: to the millisecond"
    }
}

test "a canceled second touch leaves a rush's pour alone, and its lead running" {
  set_time_limit(120s)
  tab = open_with_touch(rush_link)
  tab.set_frame_rate(10)
  tab.key_down("f")
  wait(950ms)
  put_down(tab, :finger(".scene", 1))
  wait(30ms)
  tab.cancel_touch()
  wait(20ms)
  tab.key_up("f")
  expect news(tab) == "Spot on: to the millisecond" and tab.count(css(".wet")) == 0
  wait(1s)
  expect news(tab) == "Spot on: to the millisecond" and tab.count(css(".wet")) == 0
  expect cast_sides(tab) == ["1"] and lead(tab) == "2.0 s"
}

test "the lead runs down at its usual rate while two are held, at any frame rate" {
  tab = open_rush(frame_rate: each(60, 2))
  hold(tab, 1000, key: "f")
  expect lead(tab) == "3.0 s"
  wait(1800ms)
  tab.key_down("f")
  wait(900ms)
  tab.key_down("j")
  wait(100ms)
  tab.key_up("f")
  expect lead(tab) == "1.8 s"
  wait(900ms)
  tab.key_up("j")
  expect lead(tab) == "2.5 s"
}

test "a whole rush can be played by taking turns" {
  set_time_limit(240s)
  tab = open_rush(frame_rate: 1)
  for holds in rush_holds {
    var turns = List<(Thumb, Int, Int)>(), start = 0
    for hump, ideal in holds + holds + holds {
      turns.push((if hump % 2 == 0 { f } else { j }, start, start + ideal))
      start += ideal - 50
    }

    play_holds(tab, turns)
    wait(5s)
  }

  wait(2s)
  expect ending(tab) == "500 ml delivered" and tab.count(css(".result .earned")) == 3
  expect tab.texts(css(".rush-score strong")) == ["75 of 75 humps, 500 ml left"]
}

test "a second hold isn't carried into the next leg" {
  tab = open_rush(frame_rate: 2)
  pave(tab, List.filled(11, 1000))
  play_holds(tab, [(f, 0, 1000), (j, 950, 9000)])
  expect progress(tab) == "Leg 2 of 6, the Triangle · 12 of 75 humps" and cast_sides(tab).is_empty()
  expect lead(tab) == "3.0 s" and news(tab) == "New wheel: Hold to set off"
}

test "no hum takes over once the lead has run out" with Speaker = Ear {} {
  tab = open_tab(rush_link)
  tab.set_frame_rate(1)
  tab.key_down("f")
  wait(2900ms)
  tab.key_down("j")
  wait(101ms)
  tab.key_up("f")
  expect Speaker.hums.is_empty() and news(tab) == "Out of road: The cart caught up"
}
