import test_tabs { BoundingBox, BrowserTab, css, wait }
import ./helpers { open_at_size, pave }

with test_tabs

// Whether all of this is inside the dialog's edges, and clear of its buttons.
fn is_in_dialog(tab: BrowserTab, dialog: Str, part: Str) -> Bool {
  frame = tab.bounding_box(css(dialog))
  bottom = min(frame.y + frame.height, tab.bounding_box(css("{dialog} footer")).y)
  tab.bounding_boxes(css("{dialog} {part}")).all(box => frame.y <= box.y <= bottom - box.height)
}

test "on a phone, the workshop opens on its whole wheel, and the help on how to play" {
  set_time_limit(120s)
  tab = open_at_size(each((360, 640), (844, 390)))
  tab.click("Workshop")
  expect tab.count(css(".corner")) == 5 and is_in_dialog(tab, ".workshop", ":is(h2, .corner)")
  tab.click("Close")
  tab.click("How to play")
  expect tab.texts(css(".help strong")) == ["hold to pour a hump, and let go to finish it."]
  expect is_in_dialog(tab, ".help", ":is(h2, strong)")
}

// The heading is where it is before any scrolling, and the button that Enter would press shows.
fn expect_open_at_top(tab: BrowserTab, dialog: Str) {
  frame = tab.bounding_box(css(dialog))
  heading = tab.bounding_box(css("{dialog} h2"))
  focused = tab.bounding_box(css("{dialog} button:focus"))
  expect 0.0 <= frame.y <= heading.y - 16.0
  expect frame.y <= focused.y <= frame.y + frame.height - focused.height
}

test "every dialog opens at its top, with its focused button in view, whatever the window's size" {
  set_time_limit(120s)
  tab = open_at_size(each((320, 480), (360, 640), (844, 390), (1280, 480), (1280, 800), (320, 180)))
  tab.press("?")
  expect_open_at_top(tab, ".help")
  tab.press("enter")

  tab.press("w")
  expect_open_at_top(tab, ".workshop")
  tab.press_in("Corner 1", "up")
  tab.press_in("3 sides", "enter")
  expect_open_at_top(tab, "dialog:not(.workshop)")
  tab.press("enter")
  tab.press("escape")

  pave(tab, List.filled(6, 700))
  wait(4s)
  tab.press_in("Hump by hump", "enter")
  expect_open_at_top(tab, ".hump-log")
  tab.press("enter")
  expect tab.count(css("dialog")) == 0
}

test "Tab brings each of the workshop's controls into view" {
  set_time_limit(120s)
  tab = open_at_size(each((320, 480), (568, 320), (844, 390)))
  tab.press("w")
  tab.focus("Whole wheel")
  for _ in 0..11 {
    tab.press("tab")
    expect is_in_dialog(tab, ".workshop", ":focus")
  }

  expect tab.is_focused("8 sides")
}
