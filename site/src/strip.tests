import test_tabs { css, wait }
import ./helpers { curve_end, numbers, open_game, pave }

with test_tabs

test "the strip starts with an empty cell for each hump" {
  tab = open_game()
  expect tab.is_visible("0 of 12 humps") and tab.count(css(".strip li")) == 12
  expect tab.count(css(".strip .trace")) == 0
}

test "the trace rises over a long hump, dips over a short one, and stops where the cart is" {
  tab = open_game()
  pave(tab, [1100, 1000, 830, 1000])
  wait(4s)
  expect tab.is_visible("4 of 12 humps")
  expect tab.texts(css(".strip li:nth-child(1) .loss")) == ["−20"]
  expect tab.texts(css(".strip .loss")) == ["−20", "−44"]

  // The axle is 6.18 high and then 9.15 low, and each is drawn at 24 tanh(5 y / 24).
  middle = [1, 2, 3].map(n => numbers(tab, ".strip li:nth-child({n}) .trace", "d")[25])
  expect middle == [-20.6, 0.0, 22.96]
  expect numbers(tab, ".strip li:nth-child(4) .trace", "d")[curve_end..] == [50.0, 0.0]
}

test "a delivered trip's last cell is traced from edge to edge" {
  tab = open_game()
  tab.set_frame_rate(4)
  pave(tab, List.filled(11, 1000) + [1200])
  wait(4s)
  trace = numbers(tab, ".strip li:nth-child(12) .trace", "d")
  expect trace[..2] == [0.0, 0.0] and trace[curve_end..] == [100.0, 0.0]
  expect tab.texts(css(".strip li:nth-child(12) .loss")) == ["−54"]
}
