import test_tabs { BrowserTab, css, wait }
import ./helpers {
  bests_slot, cast_sides, muted_tab, news, numbers, open_game, pave, saved_bests, soup,
}

with test_tabs

// The triangle takes twelve holds of 1.18 s, and this gets the first of them wrong.
fn deliver_triangle(tab: BrowserTab, first_hold: Int) {
  tab.set_frame_rate(4)
  tab.click(css(".rack button:nth-child(3)"))
  pave(tab, [first_hold] + List.filled(11, 1180))
  wait(4s)
}

test "a wheel keeps its best delivery through a worse one and a reload" {
  tab = open_game()
  deliver_triangle(tab, 1340)
  expect tab.is_visible("Triangle, best 460 ml") and tab.is_visible("Your best with this wheel.")
  deliver_triangle(tab, 1400)
  expect tab.is_visible("440 ml delivered") and tab.is_visible("Your best is 460 ml.")
  tab.reload()
  expect tab.is_visible("Triangle, best 460 ml")
  expect tab.count(css(".rack .earned")) == 2 and tab.count(css(".rack :nth-child(3) .earned")) == 2
}

test "the page opens at the first delivery that hasn't been made" {
  tab = muted_tab()
  tab.store(:local, bests_slot, `{"soup":{"Square":500,"Crouton":12,"Samosa":400}}`)
  tab.visit("/")
  expect tab.texts(css("h2")) == ["Triangle"]
  expect tab.texts(css(".sides strong")) == ["1.18 s", "1.18 s", "1.18 s"]
}

test "saved text that can't be read counts as no deliveries" {
  tab = muted_tab()
  tab.store(:local, bests_slot, "soup")
  tab.visit("/")
  expect tab.texts(css("h2")) == ["Square"]
}

test "a lopsided wheel asks for its own hold on each side, and the flag moves to match" {
  tab = open_game()
  tab.click("Wedge")
  expect tab.texts(css(".sides strong")) == ["1.06 s", "0.89 s", "0.71 s"]
  pave(tab, [1060, 1060])
  expect news(tab) == "Too long: 170 ms late"

  // At 8 ms a unit, the holds so far have made 265 units of road, and the next needs 89 more.
  expect numbers(tab, ".flag", "transform")[0].is_near(354.0, 1.0)
}

test "the chalk runs out after two turns of the crouton" {
  tab = open_game()
  tab.set_frame_rate(4)
  tab.click("Crouton")
  pave(tab, List.filled(7, 680))
  expect tab.count(css(".chalk")) == 1
  pave(tab, [680])
  expect tab.count(css(".chalk")) == 0 and tab.is_visible("No chalk for this one. Go by the beat.")
}

test "changing wheels in the middle of a hold and a spill leaves nothing behind" {
  tab = open_game()
  pave(tab, [1400])
  tab.key_down("space")
  wait(1200ms)
  tab.click("Potato")
  tab.key_up("space")
  expect soup(tab) == "500 ml" and cast_sides(tab).is_empty() and tab.count(css(".wet, .drop")) == 0
  expect news(tab) == "Hold to pour: Let go at the flag"
}

test "two tabs that are played at once keep each other's bests" {
  set_time_limit(120s)
  (first, second) = (open_game(), open_game())
  first.set_frame_rate(2)
  second.set_frame_rate(2)
  second.click("Triangle")
  for hump in 0..12 {
    first.key_down("space")
    second.key_down("space")
    wait(1s)
    first.key_up("space")
    wait(if hump == 0 { 280ms } else { 180ms })
    second.key_up("space")
  }

  wait(4s)
  for tab in [first, second] {
    expect tab.is_visible("Square, best 500 ml") and tab.is_visible("Triangle, best 480 ml")
  }
}

test "a trip that's abandoned while its last hump is being poured records nothing" {
  tab = open_game()
  tab.set_frame_rate(2)
  pave(tab, List.filled(11, 1000))
  wait(4s)
  tab.key_down("space")
  wait(1s)
  tab.press("r")
  tab.key_up("space")
  wait(4s)
  expect saved_bests(tab) is none
}
