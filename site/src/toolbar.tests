import test_tabs { css, open_tab, role, wait }
import ./helpers { cast_sides, hold, news, open_game, pave, soup }

with test_tabs

test "R and its button both start the delivery again" {
  tab = open_game()
  tab.click("Samosa")
  hold(tab, 1000)
  expect cast_sides(tab) == ["1"]
  if each(true, false) { tab.press("r") } else { tab.click("Start again") }
  expect cast_sides(tab).is_empty() and tab.texts(css("h2")) == ["Samosa"]
}

test "muting is remembered, and Space goes on pouring while its button has the focus" {
  tab = open_tab("/")
  tab.click("Mute")
  hold(tab, 1000)
  expect cast_sides(tab) == ["1"] and tab.is_visible("Unmute")
  tab.reload()
  expect tab.is_visible("Unmute")
  tab.press("m")
  expect tab.is_visible("Mute")
}

test "W and ? don't take back a hump that was held too long" {
  tab = open_game()
  tab.set_frame_rate(4)
  tab.key_down("space")
  wait(3s)
  tab.press("w")
  tab.press("?")
  wait(500ms)
  tab.key_up("space")
  expect news(tab) == "Too long: 500 ms late"
  wait(4s)
  expect soup(tab) == "346 ml" and tab.count(role(:dialog)) == 0
  tab.press("w")
  expect tab.is_visible(role(:dialog, "Wheel workshop"))
}

test "a hold goes on through a click on Workshop" {
  tab = open_game()
  tab.set_frame_rate(4)
  tab.key_down("space")
  wait(400ms)
  tab.click("Workshop")
  wait(600ms)
  tab.key_up("space")
  wait(4s)
  expect tab.count(role(:dialog)) == 0 and news(tab) == "Spot on: to the millisecond"
  expect tab.is_visible("1 of 12 humps") and soup(tab) == "500 ml"
}

test "the game plays the same with the sound on" {
  set_time_limit(120s)
  tab = open_tab("/")
  tab.set_frame_rate(4)
  pave(tab, [1000, 1030, 1400] + List.filled(9, 1000))
  wait(4s)
  expect tab.is_visible("380 ml delivered") and tab.is_visible("Mute")
}
