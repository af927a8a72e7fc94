import test_tabs { BrowserTab, css, open_tab, role, wait }
import ./helpers {
  Ear, cast_sides, ending, hold, lead, news, numbers, open_rush, open_with_touch, pave, progress,
  rush_link, soup,
}
import ./speaker { Speaker }

with test_tabs

fn says_paused(tab: BrowserTab) -> Bool { tab.is_visible("Paused until your next press.") }

test "hiding the tab gives back a hold's lead, a dialog stops it, and even a tap starts it again" {
  set_time_limit(120s)
  tab = open_rush(frame_rate: 20)
  hold(tab, 1000)
  wait(1500ms)
  tab.key_down("space")
  wait(900ms)
  tab.hide()
  wait(1m)
  tab.show()
  tab.key_up("space")
  expect says_paused(tab) and news(tab) == "Paused: Pour that one again"
  expect lead(tab) == "1.5 s" and soup(tab) == "500 ml"

  hold(tab, 1000)
  expect lead(tab) == "2.1 s" and not says_paused(tab)
  tab.press("?")
  wait(1m)
  tab.click("Close")
  expect lead(tab) == "2.1 s" and says_paused(tab) and news(tab) == "Paused: Hold to go on"

  hold(tab, 100)
  wait(2s)
  expect news(tab) == "Keep holding: A tap pours nothing"
  wait(60ms)
  expect news(tab) == "Out of road: The cart caught up"
  wait(2s)
  expect ending(tab) == "Out of road" and progress(tab).ends_with("· 2 of 75 humps")
}

type Pause = hide | help_key | help_button | workshop_key | workshop_button

test "between holds, each kind of pause stops the lead where it is, and the cart with it" {
  tab = open_rush(frame_rate: 2)
  hold(tab, 1000)
  wait(1300ms)
  match each(Pause.all) {
    :hide => {
      tab.hide()
      tab.show()
    }
    :help_key => tab.press("?")
    :help_button => tab.click("How to play")
    :workshop_key => tab.press("w")
    :workshop_button => tab.click("Workshop")
  }

  place = numbers(tab, ".scene .axle", "transform")
  wait(10s)
  tab.press("escape")
  wait(10s)
  expect lead(tab) == "1.7 s" and says_paused(tab)
  expect numbers(tab, ".scene .axle", "transform") == place
}

test "a canceled touch gives back its lead too" {
  set_time_limit(120s)
  tab = open_with_touch(rush_link)
  tab.set_frame_rate(2)
  hold(tab, 1000)
  wait(700ms)
  tab.finger_down(css(".pedal"), 20.0, 20.0)
  wait(2s)
  tab.cancel_touch()
  wait(5s)
  expect lead(tab) == "2.3 s" and says_paused(tab) and cast_sides(tab) == ["1"]
}

test "a dialog can't open during a hold, so it doesn't stop the lead" {
  tab = open_rush()
  tab.key_down("space")
  wait(1s)
  tab.press(each("?", "w"))
  wait(1s)
  tab.key_up("space")
  expect tab.count(role(:dialog)) == 0 and lead(tab) == "2.6 s" and not says_paused(tab)
}

test "no pause saves a lead that has run out, though no frame has shown that yet" {
  tab = open_rush(frame_rate: 1)
  hold(tab, 1100)
  is_holding = each(true, false)
  if is_holding { tab.key_down("space") }
  wait(3001ms)
  if each(true, false) {
    tab.hide()
    tab.show()
  } else {
    tab.press("?")
    tab.press("escape")
  }

  wait(5s)
  expect ending(tab) == "Out of road" and soup(tab) == "480 ml"
}

test "a dialog doesn't hold up the change of wheel, and the next leg still waits" {
  tab = open_rush(frame_rate: 2)
  pave(tab, List.filled(12, 1000))
  tab.press("?")
  wait(20s)
  tab.click("Close")
  expect progress(tab).starts_with("Leg 2 of 6") and lead(tab) == "3.0 s"
  hold(tab, 1180)
  expect cast_sides(tab) == ["1"]
}

test "leaving the tab after the bowl has emptied doesn't change the ending" {
  tab = open_rush()
  pave(tab, [200, 200])
  wait(10s)
  tab.hide()
  tab.show()
  expect ending(tab) == "The bowl is empty"
}

test "the hum stops when the lead runs out, and no later press starts it" with Speaker = Ear {} {
  tab = open_tab(rush_link)
  tab.set_frame_rate(10)
  hold(tab, 1000)
  wait(2500ms)
  tab.key_down("space")
  wait(400ms)
  expect Speaker.hums.size == 1
  wait(250ms)
  expect Speaker.hums.is_empty()
  tab.key_up("space")
  tab.key_down("space")
  expect Speaker.hums.is_empty()
}
