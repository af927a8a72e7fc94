import test_tabs { BrowserTab, css, wait }
import ./helpers { open_at_size, pave, rush_link }

with test_tabs

test "at 1280x800 the result covers neither the diner's bubble nor her soup" {
  set_time_limit(120s)
  tab = open_at_size((1280, 800))
  pave(tab, List.filled(11, 1000) + [1200])
  wait(5s)
  expect tab.texts(css(".callout text")) == ["Lovely", "Most of a bowlful"]
  card = tab.bounding_box(css(".result"))
  for box in tab.bounding_boxes(css(".callout, .glass")) { expect not card.overlaps(box) }
}

// Tries common sizes, and those on each side of the style sheet's limits.
fn sizes_that_cut_the_bubble(tab: BrowserTab) -> List<(Int, Int)> {
  var sizes = List<(Int, Int)>()
  for width in [320, 360, 480, 527, 528, 575, 576, 705, 844, 1249, 1280, 1920, 2560] {
    for height in [280, 390, 513, 640, 800, 1440] {
      tab.resize(width, height)
      if not tab.is_visible(css(".callout")) { continue }
      bubble = tab.bounding_box(css(".callout"))
      is_covered =
        tab.bounding_boxes(css(".result, .gauge, .lead, hgroup")).any(it => it.overlaps(bubble))
      if is_covered or bubble.x + bubble.width > F64(width) { sizes.push((width, height)) }
    }
  }

  sizes
}

test "at any size, during a trip and after it, the bubble is whole or isn't shown" {
  set_time_limit(240s)

  // The Triangle has the widest gauge, and the Square the longest hint. Its bowl is empty by 3 s.
  (name, humps, time): (Str, Int, Duration) =
    each(("Triangle", 0, 0s), ("Square", 2, 3s), ("Square", 2, 6s))
  tab = open_at_size((1280, 800))
  tab.click(name)
  pave(tab, List.filled(humps, 200))
  wait(time)
  expect tab.is_visible(css(".callout")) and tab.count(css(".decided")) == Int(humps > 0)
  expect tab.count(css(".result")) == Int(time == 6s)
  expect sizes_that_cut_the_bubble(tab) == []
}

test "a rush's bubble is whole or isn't shown, with a full lead, with none, and with the result" {
  set_time_limit(240s)
  (humps, time): (Int, Duration) = each((0, 0s), (1, 4s), (1, 7s))
  tab = open_at_size((1280, 800))
  tab.visit(rush_link)
  pave(tab, List.filled(humps, 1000))
  wait(time)
  expect tab.count(css(".decided")) == humps and tab.count(css(".result")) == Int(time == 7s)
  expect sizes_that_cut_the_bubble(tab) == []
}
