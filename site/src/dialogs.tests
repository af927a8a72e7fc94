import test_tabs { BoundingBox, BrowserTab, css }
import ./helpers { open_at_size }

with test_tabs

// Whether all of this is inside the dialog's edges, and clear of its buttons.
fn is_in_view(tab: BrowserTab, dialog: Str, part: Str) -> Bool {
  frame = tab.bounding_box(css(dialog))
  bottom = min(frame.y + frame.height, tab.bounding_box(css("{dialog} footer")).y)
  tab.bounding_boxes(css("{dialog} {part}")).all(box => frame.y <= box.y <= bottom - box.height)
}

test "on a phone, the workshop opens on its whole wheel, and the help on how to play" {
  set_time_limit(120s)
  tab = open_at_size(each((360, 640), (844, 390)))
  tab.click("Workshop")
  expect tab.count(css(".corner")) == 5 and is_in_view(tab, ".workshop", ":is(h2, .corner)")
  tab.click("Close")
  tab.click("How to play")
  expect tab.texts(css(".help strong")) == ["hold to pour a hump, and let go to finish it."]
  expect is_in_view(tab, ".help", ":is(h2, strong)")
}
