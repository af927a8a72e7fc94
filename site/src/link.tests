import test_tabs { css, open_tab, wait }
import ./helpers { keystone_link, muted_tab, open_game, open_keystone, pave }

with test_tabs

test "a copied link gives a friend the same wheel" {
  tab = open_game()
  tab.click("Workshop")
  tab.click("4 sides")
  for _ in 0..5 { tab.press_in("Whole wheel", "up") }
  tab.click("Copy link")
  expect tab.is_visible("Link copied. Whoever opens it gets this wheel.")
  (_, query) = (tab.copied() else "").cut('?')
  expect query == "wheel=-71.-51_71.-51_71.91_-71.91"

  friend = open_tab("/?{query else ""}", browser: "friend")
  expect friend.texts(css("h2")) == ["Homemade"]
  expect friend.texts(css(".sides strong")) == ["0.92 s", "0.99 s", "1.04 s", "0.99 s"]
}

test "a link that was cut short says so, and opens the usual game" {
  tab = muted_tab()
  tab.visit("/?wheel=-71.-51_71.-5")
  expect tab.is_visible("That link's wheel can't roll, so here's one of ours.")
  expect tab.texts(css("h2")) == ["Square"]
}

test "a link's wheel lasts through starting again, but not through picking another" {
  tab = muted_tab()
  tab.visit("/?wheel=-71.-51_71.-51_71.91_-71.91")
  tab.press("r")
  tab.reload()
  expect tab.texts(css(".sides strong")) == ["0.92 s", "0.99 s", "1.04 s", "0.99 s"]
  tab.click("Triangle")
  expect tab.address() == "/"
  tab.reload()
  expect tab.texts(css("h2")) == ["Square"]
  tab.click("Workshop")
  expect tab.count(css(".corner")) == 5
}

test "picking a wheel takes just the link's wheel out of the address, and adds no step to go back" {
  (linked, left): (Str, Str) = each(
    (keystone_link, "/"),
    ("/?wheel=1.2_3", "/"),
    ("/?wheel#top", "/#top"),
    ("/?a=b%20c+d&wheel=&flag&a=%2f#wheel=1?wheel=2", "/?a=b%20c+d&flag&a=%2f#wheel=1?wheel=2"),
    ("/?wheel=1&wheels=2&%77heel=3&my=wheel=4", "/?wheels=2&my=wheel=4"),
    (`/?path=a\b&wheel=1`, `/?path=a\b`),
    ("/?cartwheel=1#?wheel=2", "/?cartwheel=1#?wheel=2"),
  )
  tab = muted_tab()
  tab.visit("/?earlier")
  tab.visit(linked)
  if each(true, false) {
    tab.click("Square")
  } else {
    tab.click("Workshop")
    tab.click("Pave its road")
  }

  expect tab.address() == left and tab.is_focused(css(".pedal"))
  tab.back()
  expect tab.address() == "/?earlier"
}

test "a look at the workshop keeps the link, and so does each way to start the same trip again" {
  tab = open_keystone()
  tab.set_frame_rate(2)
  tab.click("Workshop")
  tab.click("Close")
  tab.click("Start again")
  pave(tab, [200, 200, 200])
  wait(6s)
  tab.click("Try again")
  expect tab.address() == keystone_link
}

test "going on to the next delivery drops a link that can't roll" {
  tab = muted_tab()
  tab.visit("/?wheel=1.2_3")
  tab.set_frame_rate(2)
  pave(tab, List.filled(12, 1000))
  wait(6s)
  tab.click("Next: Crouton")
  expect tab.address() == "/"
}
