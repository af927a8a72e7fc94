import test_tabs { css, role, wait }
import ./helpers { open_game, pave }

with test_tabs

test "the log lists each hump that was ridden, and its losses add up to the soup that's gone" {
  set_time_limit(120s)
  tab = open_game()
  tab.set_frame_rate(4)
  tab.click("Wedge")
  pave(tab, [1060, 990, 200, 200, 200])
  wait(6s)
  tab.click("Hump by hump")
  cells = tab.texts(css("tbody td"))
  rows = cells.chunks(6).list().map(row => row.join(" "))
  expect rows == [
    "1 1 1060 1060 0 0",
    "2 2 890 990 +100 20",
    "3 3 710 200 -510 157",
    "4 1 1060 200 -860 274",
    "5 2 890 200 -690 49",
  ]

  // Space is the dialog's own, and doesn't pour or start the trip again.
  tab.press("space")
  expect tab.count(role(:dialog)) == 0 and tab.is_visible("The bowl is empty")
}
