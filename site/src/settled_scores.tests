// A score counts from the release that settles it, whatever the player does next.
import random
import test_tabs { BrowserTab, css, wait }
import ./helpers {
  Exit, ending, leave, only_rush, open_game, open_rush, pave, pave_legs, pave_with_pauses,
  play_holds, rush_holds, saved_bests, saved_rushes, soup,
}

with test_tabs

test "a rush's 75 humps are kept by a player who leaves half a second after the last" {
  set_time_limit(240s)
  tab = open_rush(frame_rate: 1)
  pave_legs(tab, rush_holds[..5])
  pave_with_pauses(tab, rush_holds[5] + rush_holds[5] + rush_holds[5], 100ms)
  wait(500ms)
  if each(true, false) { tab.press("r") } else { tab.reload() }
  expect saved_rushes(tab) == only_rush(75, 500)
}

test "a rush counts from the hump that will empty its bowl, and not before" {
  (holds, expected): (List<Int>, Text?) = each(([200, 200], only_rush(2, 0)), ([1000], none))
  tab = open_rush()
  pave_with_pauses(tab, holds, 100ms)
  wait(100ms)
  tab.press("r")
  expect saved_rushes(tab) == expected
}

test "a second hold that's let go first settles nothing until the first is let go too" {
  is_let_go = each(false, true)
  tab = open_rush()
  tab.key_down("f")
  play_holds(tab, [(:key("j"), 20, 180)])
  wait(20ms)
  if is_let_go { tab.key_up("f") }
  tab.press("r")
  expect saved_rushes(tab) == if is_let_go { some(only_rush(2, 0)) } else { none }
}

test "picking another wheel at once keeps the Square's stars, less the spill that was to come" {
  tab = open_game()
  tab.set_frame_rate(2)
  pave(tab, List.filled(11, 1000) + [1200])
  expect soup(tab) == "500 ml" and ending(tab) == ""
  tab.click("Crouton")
  wait(5s)
  expect tab.is_visible("Square, best 446 ml") and saved_bests(tab) == `{"soup":{"Square":446}}`
  expect tab.count(css(".rack .earned")) == 2 and tab.count(css(".rack :first-child .earned")) == 2
}

test "a finished road that would empty the bowl earns nothing" {
  tab = open_game()
  tab.set_frame_rate(2)
  pave(tab, List.filled(10, 1000) + [200, 200])
  tab.click("Crouton")
  wait(5s)
  expect saved_bests(tab) is none and tab.count(css(".rack .earned")) == 0
}

// The Square's humps that a cart would ride, and the soup that it would have left.
fn ride(holds: [Int]) -> (Int, Int) {
  var humps = 0, left = 500
  for held in holds {
    if left == 0 { break }
    humps += 1
    left = max(left - max((held - 1000).abs() - 38, 0) / 3, 0)
  }

  (humps, left)
}

// With no pauses the lead is full after each hump, so it runs out 3 s after the last.
test "whenever and however the player leaves, what's saved is the settled score, or nothing" {
  set_time_limit(240s)
  (is_rush, exit, round) = (each(false, true), each(Exit.all), each(0..4))
  var rng = random.new(Int(exit) * 4 + round)
  sloppiness = [50, 200, 300, 500][round]
  count = if rng.below(2) == 0 { 12 } else { rng.between(1, 11) }
  holds = List.filled_by(count, _ => 1000 + rng.between(-sloppiness, sloppiness))
  delay = [0, rng.below(1000), 3001, rng.below(5000)][rng.below(4)]
  (humps, left) = ride(holds)

  tab = if is_rush { open_rush() } else { open_game() }
  tab.set_frame_rate(2)
  pave(tab, holds[..humps])
  wait(Duration.from_ms(delay))
  leave(tab, exit)

  later = open_game()
  is_delivered = not is_rush and count == 12 and left > 0
  is_rush_over = is_rush and (left == 0 or (count < 12 and delay > 3000))
  expect saved_bests(later)
    == if is_delivered { some("\{\"soup\":\{\"Square\":{left}\}\}") } else { none }
  expect saved_rushes(later) == if is_rush_over { some(only_rush(humps, left)) } else { none }
}
