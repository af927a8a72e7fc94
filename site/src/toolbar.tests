import test_tabs { css, open_tab, role, wait }
import ./helpers { cast_sides, hold, news, open_game, pave }

with test_tabs

test "R and its button both start the delivery again" {
  tab = open_game()
  tab.click("Samosa")
  hold(tab, 1000)
  expect cast_sides(tab) == ["1"]
  if each(true, false) { tab.press("r") } else { tab.click("Start again") }
  expect cast_sides(tab).is_empty() and tab.texts(css("h2")) == ["Samosa"]
}

test "muting is remembered, and Space goes on pouring while its button has the focus" {
  tab = open_tab("/")
  tab.click("Mute")
  hold(tab, 1000)
  expect cast_sides(tab) == ["1"] and tab.is_visible("Unmute")
  tab.reload()
  expect tab.is_visible("Unmute")
  tab.press("m")
  expect tab.is_visible("Mute")
}

test "asking for help in the middle of a hold casts nothing" {
  tab = open_game()
  tab.key_down("space")
  wait(400ms)
  tab.press("?")
  wait(2s)
  expect tab.count(role(:dialog)) == 1
  tab.press("escape")
  tab.key_up("space")
  expect news(tab) == "Interrupted: Pour that one again" and cast_sides(tab).is_empty()
}

test "the game plays the same with the sound on" {
  set_time_limit(120s)
  tab = open_tab("/")
  tab.set_frame_rate(4)
  pave(tab, [1000, 1030, 1400] + List.filled(9, 1000))
  wait(4s)
  expect tab.is_visible("380 ml delivered") and tab.is_visible("Mute")
}
