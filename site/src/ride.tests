import test_tabs { wait }
import ./helpers { cart_place, open_game, pave, soup }

with test_tabs

test "a new trip's cart rolls in from the start, and so meets its first hump on the way" {
  tab = open_game()
  tab.set_frame_rate(4)
  pave(tab, [1000, 1000, 1000])
  tab.press("r")
  expect cart_place(tab) == -330.0
}

test "a cart that catches up after a hidden tab isn't drawn past the hump that emptied its bowl" {
  tab = open_game()
  pave(tab, [200, 200, 200])
  tab.hide()
  wait(5s)

  // That's the middle of the second hump, and each of them is 25.03 wide.
  always(
    () => cart_place(tab) <= 37.55,
    () => {
      tab.show()
      wait(3s)
    },
  )
  expect soup(tab) == "0 ml"
}
