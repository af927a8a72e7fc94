// A score counts from the release that settles it, whatever the player does next.
import test_tabs { BrowserTab, css, wait }
import ./helpers {
  ending, open_game, open_rush, pave, pave_legs, pave_with_pauses, rush_holds, soup,
}

with test_tabs

fn bests(tab: BrowserTab) -> Text? { tab.stored(:local, "square-wheels.bests") }
fn rush_bests(tab: BrowserTab) -> Text? { tab.stored(:local, "square-wheels.rush-bests") }

fn rush_best(humps: Int, soup: Int) -> Text {
  `{"scores":{"2027-01-09":{"humps":` + "{humps}" + `,"soup":` + "{soup}" + `}}}`
}

test "a rush's 75 humps are kept by a player who leaves half a second after the last" {
  set_time_limit(240s)
  tab = open_rush(frame_rate: 1)
  pave_legs(tab, rush_holds[..5])
  pave_with_pauses(tab, rush_holds[5] + rush_holds[5] + rush_holds[5], 100ms)
  wait(500ms)
  if each(true, false) { tab.press("r") } else { tab.reload() }
  expect rush_bests(tab) == rush_best(75, 500)
}

test "a rush counts from the hump that will empty its bowl, and not before" {
  (holds, expected): (List<Int>, Text?) = each(([200, 200], rush_best(2, 0)), ([1000], none))
  tab = open_rush()
  pave_with_pauses(tab, holds, 100ms)
  wait(100ms)
  tab.press("r")
  expect rush_bests(tab) == expected
}

test "picking another wheel at once keeps the Square's stars, less the spill that was to come" {
  tab = open_game()
  tab.set_frame_rate(2)
  pave(tab, List.filled(11, 1000) + [1200])
  expect soup(tab) == "500 ml" and ending(tab) == ""
  tab.click("Crouton")
  wait(5s)
  expect tab.is_visible("Square, best 446 ml") and bests(tab) == `{"soup":{"Square":446}}`
  expect tab.count(css(".rack .earned")) == 2 and tab.count(css(".rack :first-child .earned")) == 2
}

test "a finished road that would empty the bowl earns nothing" {
  tab = open_game()
  tab.set_frame_rate(2)
  pave(tab, List.filled(10, 1000) + [200, 200])
  tab.click("Crouton")
  wait(5s)
  expect bests(tab) is none and tab.count(css(".rack .earned")) == 0
}
