import clock { FakeClock }
import test_tabs { BrowserTab, css, open_blank_tab, open_tab, wait }
import ./helpers {
  cast_sides, hold, keystone_link, muted_tab, news, open_at_size, open_game, open_keystone, pave,
  pave_legs, progress, rush_holds, rush_link, touch_at,
}

with test_tabs

test "a copied link gives a friend the same wheel" {
  tab = open_game()
  tab.click("Workshop")
  tab.click("4 sides")
  for _ in 0..5 { tab.press_in("Whole wheel", "up") }
  tab.click("Copy link")
  expect tab.is_visible("Link copied. Whoever opens it gets this wheel.")
  (_, query) = (tab.copied() else "").cut('?')
  expect query == "wheel=-71.-51_71.-51_71.91_-71.91"

  friend = open_tab("/?{query else ""}", browser: "friend")
  expect friend.texts(css("h2")) == ["Homemade"]
  expect friend.texts(css(".sides strong")) == ["0.92 s", "0.99 s", "1.04 s", "0.99 s"]
}

test "a link that was cut short says so, and opens the usual game" {
  tab = muted_tab()
  tab.visit("/?wheel=-71.-51_71.-5")
  expect tab.is_visible("That link's wheel can't roll, so here's one of ours.")
  expect tab.texts(css("h2")) == ["Square"]
}

test "a link's wheel lasts through starting again, but not through picking another" {
  tab = muted_tab()
  tab.visit("/?wheel=-71.-51_71.-51_71.91_-71.91")
  tab.press("r")
  tab.reload()
  expect tab.texts(css(".sides strong")) == ["0.92 s", "0.99 s", "1.04 s", "0.99 s"]
  tab.click("Triangle")
  expect tab.address() == "/"
  tab.reload()
  expect tab.texts(css("h2")) == ["Square"]
  tab.click("Workshop")
  expect tab.count(css(".corner")) == 5
}

test "picking a wheel takes just the link's wheel out of the address, and adds no step to go back" {
  (linked, left): (Str, Str) = each(
    (keystone_link, "/"),
    ("/?wheel=1.2_3", "/"),
    ("/?wheel#top", "/#top"),
    ("/?a=b%20c+d&wheel=&flag&a=%2f#wheel=1?wheel=2", "/?a=b%20c+d&flag&a=%2f#wheel=1?wheel=2"),
    ("/?wheel=1&wheels=2&%77heel=3&my=wheel=4", "/?wheels=2&my=wheel=4"),
    (`/?path=a\b&wheel=1`, `/?path=a\b`),
    ("/?cartwheel=1#?wheel=2", "/?cartwheel=1#?wheel=2"),
  )
  tab = muted_tab()
  tab.visit("/?earlier")
  tab.visit(linked)
  if each(true, false) {
    tab.click("Square")
  } else {
    tab.click("Workshop")
    tab.click("Pave its road")
  }

  expect tab.address() == left and tab.is_focused(css(".pedal"))
  tab.back()
  expect tab.address() == "/?earlier"
}

test "a look at the workshop keeps the link, and so does each way to start the same trip again" {
  tab = open_keystone()
  tab.set_frame_rate(2)
  tab.click("Workshop")
  tab.click("Close")
  tab.click("Start again")
  pave(tab, [200, 200, 200])
  wait(6s)
  tab.click("Try again")
  expect tab.address() == keystone_link
}

test "going on to the next delivery drops a link that can't roll" {
  tab = muted_tab()
  tab.visit("/?wheel=1.2_3")
  tab.set_frame_rate(2)
  pave(tab, List.filled(12, 1000))
  wait(6s)
  tab.click("Next: Crouton")
  expect tab.address() == "/"
}

const bad_date = "That link's date isn't on the calendar, so it has no lunch rush."

fn date(tab: BrowserTab) -> Text { tab.texts(css(".heads-up .date")).join("") }

test "an impossible date gets a warning, and is otherwise ignored" {
  text = each("2027-02-30", "2027-02-29", "2027-13-01", "2027-1-9", "2027-01-09x", "today", "")
  tab = muted_tab()
  tab.visit("/?rush={text}")
  expect tab.is_visible(bad_date) and tab.texts(css("h2")) == ["Square"]
  tab.visit("{keystone_link}&rush={text}")
  expect tab.is_visible(bad_date) and tab.texts(css("h2")) == ["Homemade"]
  tab.click("Wedge")
  expect tab.address() == "/"
}

test "on a phone, the pedal pours while that warning shows" {
  set_time_limit(120s)
  tab = open_at_size((360, 640))
  tab.visit("/?rush=2027-02-30")
  pedal = tab.bounding_box(css(".pedal"))
  touch_at(tab, pedal.x + pedal.width / 2.0, pedal.y + pedal.height / 2.0)
  wait(1s)
  tab.finger_up()
  expect tab.is_visible(bad_date) and cast_sides(tab) == ["1"]
  expect news(tab) == "Spot on: to the millisecond"
}

test "a date wins over a wheel, even one that can't roll, and both stay until a wheel is picked" {
  address = "/?a=1&rush=2027-01-09&wheel={each("-71.-51_71.-51_71.91_-71.91", "1.2_3")}"
  tab = muted_tab()
  tab.visit(address)
  tab.set_frame_rate(2)
  expect tab.texts(css("h2")) == ["Lunch rush"] and tab.count(css(".toast")) == 0
  tab.press("r")
  expect tab.address() == address and date(tab) == "2027-01-09"

  tab.click("Triangle")
  expect tab.address() == "/?a=1"
  hold(tab, 1180)
  wait(1m)
  expect tab.count(css(".lead, .result")) == 0 and tab.is_visible("1 of 12 humps")
  hold(tab, 1180)
  expect cast_sides(tab) == ["1", "2"]
}

test "the Lunch rush button starts today's, and clears both from the address" {
  tab = muted_tab()
  tab.visit("{keystone_link}&a=1&rush=2027-01-09#top")
  tab.click("Lunch rush")
  expect date(tab) == "2027-03-01" and tab.address() == "/?a=1#top"
  expect tab.texts(css(".rack [aria-current=true]")) == ["Lunch rush"]
  expect tab.is_focused(css(".pedal"))
}

fn tab_in(zone: Str, address: Str) -> BrowserTab {
  tab = open_blank_tab()
  tab.set_time_zone(zone)
  tab.store(:local, "square-wheels.muted", "true")
  tab.visit(address)
  tab.set_frame_rate(1)
  tab
}

// That's 07:30 on 10 January 2027 in UTC, and 23:30 on the 9th in Los Angeles.
test "today is the player's own, and starting again keeps the date after midnight"
    with Clock = FakeClock { ms: 1_799_566_200_000 } {
  tab = tab_in("America/Los_Angeles", "/")
  tab.click("Lunch rush")
  expect date(tab) == "2027-01-09"
  pave_legs(tab, rush_holds[..1])
  wait(1h)
  tab.press("r")
  expect date(tab) == "2027-01-09" and progress(tab) == "Leg 1 of 6, the Square · 0 of 75 humps"
  tab.click("Lunch rush")
  expect date(tab) == "2027-01-10"
}

// Plays as far as leg 6 by the holds that are shown, and gives each leg's.
fn holds_shown(tab: BrowserTab) -> List<List<Int>> {
  var legs = List<List<Int>>()
  for leg in 0..6 {
    seconds = tab.texts(css(".sides strong"))
    legs.push(seconds.filter_map(it => "{it.replace(".", "").replace(" s", "")}0".to_int()))
    if leg < 5 { pave_legs(tab, legs[leg..]) }
  }

  legs
}

test "a link has the same wheels on another day in another time zone, and the next date's differ" {
  set_time_limit(240s)
  tab = tab_in(each("Pacific/Kiritimati", "Pacific/Pago_Pago"), rush_link)
  expect holds_shown(tab) == rush_holds
  tab.visit("/?rush=2027-01-10")
  for leg, holds in holds_shown(tab) { expect (holds == rush_holds[leg]) == (leg < 2) }
}
