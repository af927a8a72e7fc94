import test_tabs { css, open_tab, role, wait }
import ./helpers { cast_sides, hold, news, open_game, pave, soup, Ear }
import ./speaker { Speaker }

with test_tabs

test "R and its button both start the delivery again" {
  tab = open_game()
  tab.click("Samosa")
  hold(tab, 1000)
  expect cast_sides(tab) == ["1"]
  if each(true, false) { tab.press("r") } else { tab.click("Start again") }
  expect cast_sides(tab).is_empty() and tab.texts(css("h2")) == ["Samosa"]
}

test "muting is remembered, and Space goes on pouring while its button has the focus" {
  tab = open_tab("/")
  tab.click("Mute")
  hold(tab, 1000)
  expect cast_sides(tab) == ["1"] and tab.is_visible("Unmute")
  tab.reload()
  expect tab.is_visible("Unmute")
  tab.press("m")
  expect tab.is_visible("Mute")
}

test "W and ? don't take back a hump that was held too long" {
  tab = open_game()
  tab.set_frame_rate(4)
  tab.key_down("space")
  wait(3s)
  tab.press("w")
  tab.press("?")
  wait(500ms)
  tab.key_up("space")
  expect news(tab) == "Too long: 500 ms late"
  wait(4s)
  expect soup(tab) == "346 ml" and tab.count(role(:dialog)) == 0
  tab.press("w")
  expect tab.is_visible(role(:dialog, "Wheel workshop"))
}

test "a hold goes on through a click on Workshop" {
  tab = open_game()
  tab.set_frame_rate(4)
  tab.key_down("space")
  wait(400ms)
  tab.click("Workshop")
  wait(600ms)
  tab.key_up("space")
  wait(4s)
  expect tab.count(role(:dialog)) == 0 and news(tab) == "Spot on: to the millisecond"
  expect tab.is_visible("1 of 12 humps") and soup(tab) == "500 ml"
}

test "no key but R takes back a hump or opens a dialog, even if it's still down after the hold" {
  set_time_limit(120s)
  tab = open_game()
  tab.set_frame_rate(1)
  for key in "a b c d e f g h i j k l n o p q s t u v w x y z ? / 1 escape".words() {
    tab.press("r")
    tab.key_down("space")
    wait(1200ms)
    tab.key_down(key)
    tab.key_up("space")
    expect (key, news(tab)) == (key, "Too long: 200 ms late")
    tab.key_repeat(key)
    tab.key_up(key)
    last_news = if key is "f" | "j" {
      "Keep holding: A tap pours nothing"
    } else {
      "Too long: 200 ms late"
    }

    expect (key, news(tab), tab.count(role(:dialog))) == (key, last_news, 0)
    expect cast_sides(tab) == ["1"]
  }
}

test "no button of the toolbar but Start again takes back a hump or opens a dialog during a hold"
    with Speaker = Ear {} {
  is_clicked = each(true, false)
  tab = open_game()
  tab.set_frame_rate(1)
  for place in 1..=tab.count(css(".tools button")) {
    button = css(".tools button:nth-child({place})")
    if tab.name_of(button) == "Start again" { continue }
    tab.press("r")
    tab.key_down("space")
    wait(1200ms)
    if is_clicked { tab.click(button) } else { tab.press_in(button, "enter") }
    tab.key_up("space")
    expect news(tab) == "Too long: 200 ms late" and tab.count(role(:dialog)) == 0
  }
}

test "a hold goes on while Tab stays in the game, and is interrupted if Tab leaves the window" {
  (from, expected): (Str, Str) = each(
    (".tools button:last-child", "Too long: 200 ms late"),
    (".pedal", "Interrupted: Pour that one again"),
  )
  tab = open_game()
  tab.set_frame_rate(1)
  tab.key_down("space")
  wait(1200ms)
  tab.press_in(css(from), "tab")
  expect tab.is_focused(css(".pedal")) == (from != ".pedal")
  tab.key_up("space")
  expect news(tab) == expected
}

test "the game plays the same with the sound on" {
  set_time_limit(120s)
  tab = open_tab("/")
  tab.set_frame_rate(4)
  pave(tab, [1000, 1030, 1400] + List.filled(9, 1000))
  wait(4s)
  expect tab.is_visible("380 ml delivered") and tab.is_visible("Mute")
}

test "how to play explains the rush" {
  tab = open_game()
  tab.press("?")
  expect tab.texts(css(".help h3")).has("The lunch rush")
  expect tab.has_text(css(".help"), "600 ms on the first leg, and shrinks to 100 ms on the last.")
}

test "how to play explains taking turns" {
  tab = open_game()
  tab.press("?")
  expect tab.has_text(css(".help"), "Two thumbs can take turns, on F and J")
}
