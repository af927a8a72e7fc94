import test_tabs { css, open_tab, wait }

with test_tabs

test "the cart rolls in on a perfect road, and waits on its last hump with a side lying flat" {
  tab = open_tab("/")
  wait(5s)
  expect tab.attribute(css(".scene .axle"), "transform") == "translate(-62.58 0.00)"
  expect tab.attribute(css(".scene .wheel"), "transform") == "rotate(-90.00)"
}
