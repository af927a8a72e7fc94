import random
import test_tabs { css, wait }
import ./helpers {
  Ear, cast_sides, curve_end, hold, news, numbers, open_game, open_with_touch, pave, put_down, soup,
  square_hump_width,
}
import ./speaker { Speaker }

with test_tabs

test "each hold of Space casts one hump, for the next side" {
  tab = open_game()
  expect news(tab) == "Hold to pour: Let go at the flag"
  expect tab.texts(css(".sides [aria-current=step]")) == ["Side 1 1.00 s"]
  pave(tab, [1000, 1000])
  expect tab.texts(css(".sides [aria-current=step]")) == ["Side 3 1.00 s"]
  pave(tab, [900, 1000, 1000])
  expect cast_sides(tab) == ["1", "2", "3", "4", "1"]
}

test "the verdict gives the error, whatever the frame rate" {
  tab = open_game()
  tab.set_frame_rate(each(4, 60))
  hold(tab, 1000)
  expect news(tab) == "Spot on: to the millisecond"
  hold(tab, 1033)
  expect news(tab) == "Close enough: 33 ms late"
  hold(tab, 880)
  expect tab.texts(css(".callout.bad text")) == ["Too short", "120 ms early"]
}

test "the hump grows while it's held, toward a flag at the ideal hump's end" {
  tab = open_game()
  tab.key_down("space")
  wait(500ms)

  expect numbers(tab, ".wet path", "d")[curve_end].is_near(square_hump_width / 2.0, 2.5)
  expect numbers(tab, ".paver-place", "transform")[0].is_near(square_hump_width / 2.0, 2.5)
  expect numbers(tab, ".flag", "transform")[0].is_near(square_hump_width, 0.01)
  expect cast_sides(tab).is_empty()
}

test "the pedal and the picture can be held with the mouse, and let go anywhere" {
  set_time_limit(120s)
  tab = open_game()
  tab.hover(css(each(".pedal", ".scene")))
  tab.pointer_down()
  wait(1100ms)
  tab.hover(css("h1"))
  tab.pointer_up()
  expect news(tab) == "Too long: 100 ms late"
}

test "Enter holds the pedal when it has the focus" {
  tab = open_game()
  tab.focus(css(".pedal"))
  tab.key_down("enter")
  wait(990ms)
  tab.key_up("enter")
  expect news(tab) == "Spot on: 10 ms early"
}

test "F and J pour as Space does, with or without Caps Lock, but not in a dialog" {
  tab = open_game()
  tab.set_frame_rate(4)
  for key in ["f", "j", "space", "F"] {
    hold(tab, 1000, key: key)
    expect news(tab) == "Spot on: to the millisecond"
    wait(100ms)
  }

  tab.click("How to play")
  expect tab.has_text(css(".help"), "Use Space, F, J,")
  hold(tab, 1000, key: "j")
  wait(4s)
  expect tab.count(css("dialog")) == 1
  expect cast_sides(tab) == ["1", "2", "3", "4"] and soup(tab) == "500 ml"
}

test "F and J press no button, during a trip or after it" {
  key = each("f", "J")
  tab = open_game()
  tab.set_frame_rate(2)
  tab.focus("Wedge")
  for _ in 0..2 { hold(tab, 200, key: key) }
  wait(8s)
  expect tab.is_focused("Try again")
  hold(tab, 1000, key: key)
  expect tab.texts(css("h2")) == ["Square", "The bowl is empty"]
}

test "a tap casts nothing, and says so" {
  tab = open_game()
  tab.click(css(".pedal"))
  expect news(tab) == "Keep holding: A tap pours nothing" and cast_sides(tab).is_empty()
}

test "a key that's held on and on casts one overlong hump, and no more" {
  tab = open_game()
  tab.key_down("space")
  for _ in 0..8 {
    wait(500ms)
    tab.key_repeat("space")
  }

  tab.key_up("space")
  expect news(tab) == "Too long: 500 ms late" and cast_sides(tab) == ["1"]
}

test "a click during a key's hold neither restarts it nor ends it" {
  tab = open_game()
  tab.key_down("space")
  wait(400ms)
  tab.click(css(".pedal"))
  wait(600ms)
  tab.key_up("space")
  expect news(tab) == "Spot on: to the millisecond" and cast_sides(tab) == ["1"]
}

test "leaving the tab in the middle of a hold casts nothing" {
  tab = open_game()
  tab.key_down("space")
  wait(500ms)
  tab.hide()
  wait(5s)
  tab.show()
  wait(100ms)
  tab.key_up("space")
  expect news(tab) == "Interrupted: Pour that one again" and cast_sides(tab).is_empty()
}

test "leaving the tab is free even when the hold was already too long" {
  tab = open_game()
  tab.set_frame_rate(4)
  tab.key_down("space")
  wait(3s)
  tab.hide()
  tab.show()
  tab.key_up("space")
  wait(4s)
  expect news(tab) == "Interrupted: Pour that one again"
  expect tab.is_visible("0 of 12 humps") and soup(tab) == "500 ml"
}

test "a second finger doesn't end the first one's hold, and a canceled touch casts nothing" {
  set_time_limit(120s)
  tab = open_with_touch()
  tab.finger_down(css(".pedal"), 20.0, 20.0)
  wait(300ms)
  tab.finger_down(css(".scene"), 100.0, -100.0, finger: 2)
  tab.finger_up(finger: 2)
  wait(700ms)
  tab.finger_up()
  expect news(tab) == "Spot on: to the millisecond"

  tab.finger_down(css(".pedal"), 20.0, 20.0)
  wait(500ms)
  tab.cancel_touch()
  expect news(tab) == "Interrupted: Pour that one again" and cast_sides(tab) == ["1"]
}

test "a finger on the picture that's canceled casts nothing, and says so" {
  set_time_limit(120s)
  tab = open_with_touch()
  put_down(tab, :finger(".scene", 1))
  wait(500ms)
  tab.cancel_touch()
  expect news(tab) == "Interrupted: Pour that one again"
  expect cast_sides(tab).is_empty() and tab.count(css(".wet")) == 0
}

test "Enter's release is heard even if the focus has left the pedal" {
  tab = open_game()
  tab.focus(css(".pedal"))
  tab.key_down("enter")
  tab.focus("Workshop")
  wait(1s)
  tab.key_up("enter")
  expect news(tab) == "Spot on: to the millisecond"
}

test "neither a shortcut with Space, F or J nor the right button pours" {
  set_time_limit(120s)
  tab = open_game()
  for shortcut in ["ctrl+space", "alt+space", "meta+space", "ctrl+f", "meta+j"] {
    tab.press(shortcut)
  }

  tab.right_click(css(".scene"))
  expect news(tab) == "Hold to pour: Let go at the flag"
  tab.press("space")
  expect news(tab) == "Keep holding: A tap pours nothing"
}

test "a new hump starts from nothing, at the end of the last one" {
  tab = open_game()
  hold(tab, 1000)
  tab.key_down("space")
  expect numbers(tab, ".paver-place", "transform")[0].is_near(square_hump_width, 0.01)
}

test "a canceled touch doesn't interrupt a key's hold" {
  tab = open_game()
  tab.key_down("space")
  wait(400ms)
  tab.fire_event(css(".stage .hold-area"), "pointercancel")
  wait(600ms)
  tab.key_up("space")
  expect news(tab) == "Spot on: to the millisecond"
}

test "a Space that's pressed before Enter is let go doesn't press the button again"
    with Speaker = Ear {} {
  tab = open_game()
  tab.focus("Unmute")
  tab.key_down("enter")
  tab.key_down("space")
  tab.key_up("enter")
  wait(1s)
  tab.key_repeat("space")
  tab.key_up("space")
  expect cast_sides(tab) == ["1"] and tab.is_visible("Mute")
}

test "Space still presses a dialog's button after a hold that was let go in another window" {
  tab = open_game()
  tab.key_down("space")
  tab.hide()
  tab.show()
  tab.click("How to play")
  tab.press("space")
  expect tab.count(css("dialog")) == 0
}

type KeyStep = flip_space | flip_enter | repeat | leave

test "during a trip, a button is pressed by each new Enter and by nothing else"
    with Speaker = Ear {} {
  set_time_limit(120s)
  var rng = random.new(each(0..6))
  tab = open_game()
  tab.set_frame_rate(1)
  tab.focus("Unmute")
  var keys_down = List<Text>(), is_muted = true
  for _ in 0..80 {
    step = KeyStep.all[rng.below(KeyStep.all.size)]
    match step {
      :flip_space | :flip_enter => {
        key = if step == :flip_space { "space" } else { "enter" }
        if keys_down.has(key) {
          tab.key_up(key)
          keys_down.retain(other => other != key)
        } else {
          tab.key_down(key)
          keys_down.push(key)
          if key == "enter" { is_muted = not is_muted }
        }
      }
      :repeat => for key in keys_down { tab.key_repeat(key) }
      :leave => {
        tab.hide()
        tab.show()
      }
    }

    expect tab.is_visible(if is_muted { "Unmute" } else { "Mute" })
  }

  // Nothing that went before keeps Space from a dialog's button, even keys that are let go
  // elsewhere.
  tab.hide()
  tab.show()
  tab.click("How to play")
  tab.press("space")
  expect tab.count(css("dialog")) == 0
}

test "a Space that's still down when a dialog opens doesn't press its button" {
  tab = open_game()

  // Enter and F have the holds, so Space is left down with none open.
  tab.focus(css(".pedal"))
  tab.key_down("enter")
  tab.key_down("f")
  tab.key_down("space")
  tab.key_up("f")
  wait(1s)
  tab.key_up("enter")
  tab.click("Workshop")
  tab.key_repeat("space")
  tab.key_up("space")
  expect tab.count(css("dialog")) == 1 and cast_sides(tab) == ["1"]
}
