import test_tabs { BrowserTab, css, role, wait }
import ../helpers { corners, draft_slot, muted_tab, numbers, open_game, pave, saved_bests }

with test_tabs

fn open_workshop() -> BrowserTab {
  tab = open_game()
  tab.set_frame_rate(4)
  tab.click("Workshop")
  tab.click("4 sides")
  tab
}

fn holds(tab: BrowserTab) -> List<Text> { tab.texts(css(".workshop .sides strong")) }

fn drag(tab: BrowserTab, from: (F64, F64), to: (F64, F64)) {
  tab.point_at(css(".board svg"), from.0, from.1)
  tab.pointer_down()
  tab.point_at(css(".board svg"), to.0, to.1)
  tab.pointer_up()
}

test "a corner is dragged without jumping to the pointer, and stays where it's let go" {
  set_time_limit(120s)
  tab = open_workshop()
  drag(tab, (76.0, -66.0), (36.0, -86.0))
  tab.point_at(css(".board svg"), 0.0, 0.0)
  expect corners(tab) == [-71.0, 71.0, 71.0, 71.0, 31.0, -91.0, -71.0, -71.0]

  drag(tab, (31.0, -91.0), (31.0, -145.0))
  expect tab.is_visible("The wheel has to fit inside the ring.")
  tab.click("4 sides")
  tab.click("Discard my wheel")
  expect not tab.is_visible("The wheel has to fit inside the ring.")
}

test "sliding a square off its axle changes the holds, though not the sides" {
  tab = open_workshop()
  expect holds(tab) == ["1.00 s", "1.00 s", "1.00 s", "1.00 s"]
  for _ in 0..5 { tab.press_in("Whole wheel", "up") }
  expect corners(tab) == [-71.0, 51.0, 71.0, 51.0, 71.0, -91.0, -71.0, -91.0]

  // These are 102 asinh(71/51), 71 (asinh(51/71) + asinh(91/71)) and 182 asinh(71/91), at 8 ms
  // each.
  expect holds(tab) == ["0.92 s", "0.99 s", "1.04 s", "0.99 s"]
}

test "the preview rolls along with its axle level" {
  tab = open_workshop()
  tab.press_in("Corner 1", "right")
  for _ in 0..8 {
    before = numbers(tab, ".preview .axle", "transform")
    wait(750ms)
    after = numbers(tab, ".preview .axle", "transform")
    expect after[0] != before[0] and after[1] == 0.0
  }
}

test "a wheel is kept through a reload, and can be paved for without earning the rack's stars" {
  tab = open_workshop()
  for _ in 0..5 { tab.press_in("Whole wheel", "up") }
  tab.reload()
  tab.click("Workshop")
  tab.click("Pave its road")
  expect tab.count(role(:dialog)) == 0 and tab.texts(css("h2")) == ["Homemade"]
  for _ in 0..4 { pave(tab, [920, 990, 1040, 990]) }
  wait(4s)
  expect tab.is_visible("500 ml delivered") and tab.count(css(".rack .earned")) == 0
  expect tab.texts(css(".result .row button")) == ["Try again"]
  expect saved_bests(tab) == `{"soup":{"-71.-51_71.-51_71.91_-71.91":500}}`
}

test "closing the workshop leaves the trip as it was" {
  tab = open_game()
  pave(tab, [1000])
  tab.click("Workshop")
  tab.click("8 sides")
  tab.press("escape")
  expect tab.is_visible("1 of 12 humps") and tab.texts(css("h2")) == ["Square"]
}

test "the workshop still works if the browser can't save" {
  tab = open_workshop()
  tab.set_storage_full(true)
  tab.click("6 sides")
  expect holds(tab).size == 6
}

test "a saved wheel that can't be read, or can't roll, gives way quietly to the regular five sides" {
  tab = muted_tab()
  tab.store(:local, draft_slot, each("soup", "1.2_3", `"1.2_3"`))
  tab.visit("/")
  tab.click("Workshop")
  expect holds(tab) == ["0.88 s", "0.87 s", "0.87 s", "0.87 s", "0.87 s"]
  expect tab.count(css(".toast")) == 0 and tab.count(role(:alert)) == 0
  tab.click("4 sides")
  expect tab.count(css("dialog")) == 1 and holds(tab) == ["1.00 s", "1.00 s", "1.00 s", "1.00 s"]
}

test "each arrow key moves a corner its own way, and other keys leave it" {
  (key, x, y) = each(
    ("left", 67.0, -71.0),
    ("right", 75.0, -71.0),
    ("up", 71.0, -75.0),
    ("down", 71.0, -67.0),
    ("x", 71.0, -71.0),
  )
  tab = open_workshop()
  tab.press_in("Corner 3", key)
  expect corners(tab) == [-71.0, 71.0, 71.0, 71.0, x, y, -71.0, -71.0]
}

test "a wheel that was shaped by hand isn't lost to one click on a number of sides" {
  tab = open_workshop()
  tab.press_in("Corner 3", "up")
  tab.click("4 sides")
  if each(true, false) { tab.click("Keep it") } else { tab.press("escape") }
  expect corners(tab) == [-71.0, 71.0, 71.0, 71.0, 71.0, -75.0, -71.0, -71.0]

  // Once it has been given up, the regular shapes can be tried with no more questions.
  tab.click("6 sides")
  tab.click("Discard my wheel")
  expect holds(tab).size == 6
  tab.click("3 sides")
  expect holds(tab).size == 3
}

test "no one of the workshop's buttons loses a wheel that was shaped by hand" {
  set_time_limit(120s)
  tab = open_workshop()
  tab.press_in(each("Corner 3", "Whole wheel"), "up")
  shaped = corners(tab)
  for label in tab.texts(css(".workshop button")) {
    tab.click(css(".workshop button", text: label))
    tab.reload()
    tab.click("Workshop")
    expect corners(tab) == shaped
  }
}

test "a corner can be moved by a single unit without a mouse" {
  tab = open_workshop()
  tab.press_in("Corner 3", "shift+right")
  expect corners(tab) == [-71.0, 71.0, 71.0, 71.0, 72.0, -71.0, -71.0, -71.0]
  expect tab.is_visible("Arrow keys move it. Hold Shift for small steps.")
}

fn walk(tab: BrowserTab, handle: Str, distance: Int, back: Str, forward: Str) {
  key = if distance < 0 { back } else { forward }
  for _ in 0..distance.abs() / 4 { tab.press_in(handle, key) }
  for _ in 0..distance.abs() % 4 { tab.press_in(handle, "shift+{key}") }
}

test "the keys can make the same wheel as a drag" {
  set_time_limit(120s)
  (handle, x, y) = each(("Corner 3", 71.0, -71.0), ("Whole wheel", 20.0, 20.0))
  (across, down) = each((5, -6), (-7, 9))
  tab = open_workshop()
  drag(tab, (x, y), (x + F64(across), y + F64(down)))
  dragged = corners(tab)
  tab.click("4 sides")
  tab.click("Discard my wheel")
  walk(tab, handle, across, "left", "right")
  walk(tab, handle, down, "up", "down")
  expect corners(tab) == dragged
}
