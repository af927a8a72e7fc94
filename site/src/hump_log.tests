import test_tabs { css, role, wait }
import ./helpers { open_game, open_rush, pave }

with test_tabs

test "the log lists each hump that was ridden, and its losses add up to the soup that's gone" {
  set_time_limit(120s)
  tab = open_game()
  tab.set_frame_rate(4)
  tab.click("Wedge")
  pave(tab, [1060, 990, 200, 200, 200])
  wait(6s)
  tab.click("Hump by hump")
  cells = tab.texts(css("tbody td"))
  rows = cells.chunks(6).list().map(row => row.join(" "))
  expect rows == [
    "1 1 1060 1060 0 0",
    "2 2 890 990 +100 20",
    "3 3 710 200 -510 157",
    "4 1 1060 200 -860 274",
    "5 2 890 200 -690 49",
  ]

  // Space is the dialog's own, and doesn't pour or start the trip again.
  tab.press("space")
  expect tab.count(role(:dialog)) == 0 and tab.is_visible("The bowl is empty")
}

test "in a rush the log says which leg each hump was on, and fits across a phone" {
  set_time_limit(240s)
  tab = open_rush(frame_rate: 1)
  tab.set_reduced_motion(true)
  tab.resize(360, 640)
  pave(tab, [1100] + List.filled(11, 1000))
  wait(5s)
  pave(tab, [1180, 200, 200, 200])
  wait(8s)
  expect tab.texts(css(".advice")) == ["Letting go early on side 2 of leg 2 cost the most: 314 ml."]
  tab.click("Hump by hump")
  expect tab.texts(css("th")) == ["Hump", "Leg", "Side", "Ideal", "Held", "Error", "Spill"]
  rows = tab.texts(css("tbody td")).chunks(7).list().map(row => row.join(" "))
  expect rows[0] == "1 1 1 1000 1100 +100 20"
  expect rows[11..] == [
    "12 1 4 1000 1000 0 0",
    "13 2 1 1180 1180 0 0",
    "14 2 2 1180 200 -980 314",
    "15 2 3 1180 200 -980 166",
  ]
  expect not tab.overflows_horizontally(css(".hump-log, .hump-log :has(> table)"))
}

test "the log of a rush that ended before its first hump is empty" {
  set_time_limit(120s)
  tab = open_rush(frame_rate: 1)
  tab.press("space")
  wait(8s)
  tab.click("Hump by hump")
  expect tab.is_visible(role(:dialog)) and tab.count(css(".side-dot")) == 0
}
