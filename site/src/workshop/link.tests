import test_tabs { css, open_tab }
import ../helpers { muted_tab, open_game }

with test_tabs

test "a copied link gives a friend the same wheel" {
  tab = open_game()
  tab.click("Workshop")
  tab.click("4 sides")
  for _ in 0..5 { tab.press_in("Whole wheel", "up") }
  tab.click("Copy link")
  expect tab.is_visible("Link copied. Whoever opens it gets this wheel.")
  (_, query) = (tab.copied() else "").cut('?')
  expect query == "wheel=-71.-51_71.-51_71.91_-71.91"

  friend = open_tab("/?{query else ""}", browser: "friend")
  expect friend.texts(css("h2")) == ["Homemade"]
  expect friend.texts(css(".sides strong")) == ["0.92 s", "0.99 s", "1.04 s", "0.99 s"]
}

test "a link that was cut short says so, and opens the usual game" {
  tab = muted_tab()
  tab.visit("/?wheel=-71.-51_71.-5")
  expect tab.is_visible("That link's wheel can't roll, so here's one of ours.")
  expect tab.texts(css("h2")) == ["Square"]
}

test "a link's wheel lasts through starting again, but not through picking another" {
  tab = muted_tab()
  tab.visit("/?wheel=-71.-51_71.-51_71.91_-71.91")
  tab.press("r")
  tab.reload()
  expect tab.texts(css(".sides strong")) == ["0.92 s", "0.99 s", "1.04 s", "0.99 s"]
  tab.click("Triangle")
  expect tab.address() == "/"
  tab.reload()
  expect tab.texts(css("h2")) == ["Square"]
  tab.click("Workshop")
  expect tab.count(css(".corner")) == 5
}
