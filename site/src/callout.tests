import test_tabs { css, wait }
import ./helpers { open_at_size, pave }

with test_tabs

test "at 1280x800 the result covers neither the diner's bubble nor her soup" {
  set_time_limit(120s)
  tab = open_at_size((1280, 800))
  pave(tab, List.filled(11, 1000) + [1200])
  wait(5s)
  expect tab.texts(css(".callout text")) == ["Lovely", "Most of a bowlful"]
  card = tab.bounding_box(css(".result"))
  for box in tab.bounding_boxes(css(".callout, .glass")) { expect not card.overlaps(box) }
}
