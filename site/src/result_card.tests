import test_tabs { css, wait }
import ./helpers { attribute, cart_place, cast_sides, hold, muted_tab, news, open_game, pave, soup }

with test_tabs

test "a perfect road delivers a full bowl, and leads on to the next wheel" {
  tab = open_game()
  tab.set_frame_rate(4)
  pave(tab, List.filled(12, 1000))
  hold(tab, 1000)
  wait(4s)
  expect tab.is_visible("12 of 12 humps")
  expect tab.texts(css(".result h2, .advice")) == ["500 ml delivered", "Not a drop was spilled."]
  expect attribute(tab, ".result .rating", "aria-label") == "3 of 3 stars"
  expect news(tab) == "Delicious!: What a smooth ride"

  tab.press("enter")
  expect tab.texts(css("h2")) == ["Crouton"] and tab.is_visible("0 of 16 humps")
  expect soup(tab) == "500 ml" and cast_sides(tab).is_empty() and tab.is_focused(css(".pedal"))
}

test "a rough road earns fewer stars, and is told what went wrong" {
  tab = open_game()
  tab.set_frame_rate(4)
  pave(tab, [1130, 900, 1000, 1000, 1000, 900, 1000, 1000, 1000, 1000, 1000, 1070])
  wait(4s)
  expect tab.texts(css(".result h2, .result p")) == [
    "420 ml delivered",
    "Letting go early on side 2 cost the most: 40 ml.",
    "Your best with this wheel. The next star is at 470 ml.",
  ]
  expect tab.count(css(".result .earned")) == 2
}

test "a linked square keeps a best of its own, and earns the rack's Square no stars" {
  tab = muted_tab()
  tab.visit("/?wheel=-71.-71_71.-71_71.71_-71.71")
  tab.set_frame_rate(2)
  pave(tab, List.filled(16, 1000))
  wait(6s)
  tab.click("Try again")
  pave(tab, List.filled(15, 1000) + [1200])
  wait(6s)
  expect tab.is_visible("446 ml delivered") and tab.is_visible("Your best is 500 ml.")
  expect tab.count(css(".result .earned")) == 2 and tab.count(css(".rack .earned")) == 0
}

test "an empty bowl can only be tried again, which starts afresh" {
  tab = open_game()
  tab.set_frame_rate(4)
  pave(tab, [200, 200, 200])
  wait(6s)
  expect tab.texts(css(".result h2")) == ["The bowl is empty"] and tab.is_disabled(css(".pedal"))
  expect tab.texts(css(".result .row button")) == ["Try again"]
  expect tab.texts(css(".strip .loss")) == ["−254", "−246"]

  // The cart stops on the hump that emptied it, and each of them is 25.03 wide.
  expect cart_place(tab) == 37.55

  tab.press("space")
  expect soup(tab) == "500 ml" and cast_sides(tab).is_empty() and tab.count(css(".puddle")) == 0
  hold(tab, 1000)
  expect cast_sides(tab) == ["1"]
}

test "a key that's still down when the result appears doesn't dismiss it" {
  tab = open_game()
  tab.set_frame_rate(4)
  pave(tab, [200, 200])
  tab.key_down("space")
  wait(6s)
  tab.key_repeat("space")
  tab.key_up("space")
  expect tab.is_visible("The bowl is empty")
}

test "an Enter that was holding the pedal when the result appeared doesn't dismiss it" {
  tab = open_game()
  tab.set_frame_rate(4)
  pave(tab, [200, 200])
  tab.focus(css(".pedal"))
  tab.key_down("enter")
  wait(6s)
  tab.key_repeat("enter")
  tab.key_up("enter")
  expect tab.is_visible("The bowl is empty")
}

test "a drop of soup is still a delivery, and earns a star" {
  tab = open_game()
  tab.set_frame_rate(2)

  // These spill 254 ml and 245 ml.
  pave(tab, List.filled(10, 1000) + [200, 225])
  wait(6s)
  expect tab.texts(css(".result h2")) == ["1 ml delivered"]
    and tab.count(css(".result .earned")) == 1
  expect news(tab) == "Is that all?: I'll have the bread"
  expect tab.is_visible("Square, best 1 ml")
  tab.click("Next: Crouton")
  expect tab.texts(css("h2")) == ["Crouton"]
}

test "serving the soup holds the result up by no more than a second" {
  set_time_limit(120s)

  // These are how long the result took to follow the last release, when nothing was served.
  (last_hold, unserved) = each((200, 2940ms), (1000, 2240ms), (1500, 2120ms))
  tab = open_game()
  tab.set_frame_rate(2)
  pave(tab, List.filled(11, 1000))
  tab.set_frame_rate(20)
  hold(tab, last_hold)
  wait(unserved + 1s)
  expect tab.count(css(".result")) == 1
}
