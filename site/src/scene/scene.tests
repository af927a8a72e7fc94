import test_tabs { BrowserTab, css, wait }
import ../helpers {
  attribute, cart_place, curve_end, is_trace_below_face, keystone_holds, numbers, open_at_size,
  open_game, open_keystone, open_rush, pave, progress, square_hump_width,
}
import ../rules/delivery { deliveries }
import ../rules/point { Point }

with test_tabs

// The points of a path, as the rules would have them, with y pointing up.
fn points(tab: BrowserTab, selector: Str, count: Int) -> List<Point> {
  all = numbers(tab, selector, "d")
  List.filled_by(count, i => Point { x: all[2 * i], y: -all[2 * i + 1] })
}

fn on_the_wedge() -> BrowserTab {
  tab = open_game()
  tab.set_frame_rate(4)
  tab.click("Wedge")
  tab
}

test "the slice that's drawn in a side's color rests on the hump that's drawn in that color" {
  tab = on_the_wedge()
  for side, hold in [1060, 890, 710] {
    pave(tab, [hold])
    wait(4s)
    axle = numbers(tab, ".scene .axle", "transform")
    turn = numbers(tab, ".scene .wheel", "transform")[0].to_radians()
    slice = points(tab, ".scene .slice.side-{side + 1}", 3)
      .map(point => point.turned(turn) + Point { x: axle[0], y: -axle[1] })
    along = (slice[2] - slice[1]) / (slice[2] - slice[1]).length()

    // The hump touches the side at its middle, and is below the side everywhere else.
    hump = points(tab, ".scene .slab.side-{side + 1}:not(.lead-in) path", 25)
    heights = hump.map(point => along.cross(point - slice[1]))
    expect heights[12].abs() < 0.05 and heights.all(height => height < 0.05)
  }
}

test "a hump that's timed perfectly fills its chalk outline" {
  tab = on_the_wedge()
  pave(tab, [1200])
  chalk = points(tab, ".chalk .outline", 25)
  pave(tab, [890])
  expect points(tab, ".scene .slab.side-2:not(.lead-in) path", 25) == chalk
}

test "a puddle lies under the hump that made it" {
  tab = open_game()
  tab.set_frame_rate(4)
  pave(tab, [1000, 1200, 1000])
  wait(4s)
  expect numbers(tab, ".spills > g", "transform")[0].is_near(1.6 * square_hump_width, 0.01)
}

test "the customer sits just past the end of the road, wherever that turns out to be" {
  set_time_limit(120s)
  tab = open_game()
  tab.set_frame_rate(4)
  pave(tab, [1300, 1300])
  expect numbers(tab, ".diner", "style")[0].is_near(12.6 * square_hump_width + 140.0, 0.1)
}

test "the wheel and the holds that are shown are the ones that the trip is judged by" {
  tab = open_keystone()
  tab.set_frame_rate(4)
  expect numbers(tab, ".scene .rim", "d") == [-25.0, 100.0, 25.0, 100.0, 90.0, -80.0, -60.0, -70.0]
  expect tab.texts(css(".sides strong")) == ["0.40 s", "1.18 s", "1.04 s", "1.01 s"]
  pave(tab, keystone_holds[..2])
  tab.click("Wedge")
  expect numbers(tab, ".scene .rim", "d") == [-62.0, 52.0, 114.0, 52.0, -2.0, -60.0]
  expect tab.texts(css(".sides strong")) == ["1.06 s", "0.89 s", "0.71 s"]
}

test "a side has the same color and number on the wheel, the chalk, the paver, its hump and the strip" {
  tab = on_the_wedge()
  for hump, hold in [1060, 890, 710, 1060] {
    side = hump % 3 + 1
    expect tab.texts(css(".wheel-numbers .side-{side}")) == ["{side}"]
    expect tab.count(css(".chalk.side-{side}, .paver-place.side-{side}")) == 2
    expect tab.count(css(".strip li.side-{side}:nth-child({hump + 1})")) == 1
    tab.key_down("space")
    wait(Duration.from_ms(hold))
    expect tab.texts(css(".scene .wet.side-{side} text")) == ["{side}"]
    tab.key_up("space")
  }
}

fn is_bowl_on_the_cart(tab: BrowserTab) -> Bool {
  // The square's corners are 100.41 from its axle, and the tray is 18 above those.
  numbers(tab, ".bowl", "transform")[..2] == [0.0, -118.41]
}

test "the soup on the table is the soup that the result says was delivered" {
  set_time_limit(120s)
  (last_hold, left, stars) = each((1200, 446, 2), (1000, 500, 3), (200, 246, 1))
  tab = open_at_size((1280, 800))
  pave(tab, List.filled(11, 1000) + [last_hold])
  wait(5s)
  expect tab.is_visible("{left} ml delivered") and tab.count(css(".result .earned")) == stars

  // The soup stands a unit deep for each 10 ml, on a foot that's 2 thick.
  expect numbers(tab, ".soup", "transform")[1].is_near(-2.0 - F64(left) / 10.0, 1e-9)
  bowl = tab.bounding_box(css(".glass"))
  cloth = tab.bounding_box(css(".tablecloth"))
  expect cloth.x < bowl.x < cloth.x + cloth.width - bowl.width
  expect (bowl.y + bowl.height).is_near(cloth.y, 2.0)

  tab.click("Try again")
  expect is_bowl_on_the_cart(tab)
}

test "an empty bowl stays on its cart, on the middle of the hump that emptied it, even the last" {
  perfect = each(0, 10)
  tab = open_game()
  tab.set_frame_rate(2)
  pave(tab, List.filled(perfect, 1000) + [200, 200])
  always(() => is_bowl_on_the_cart(tab), () => wait(8s))
  expect tab.is_visible("The bowl is empty") and tab.texts(css(".strip .loss")) == ["−254", "−246"]
  expect cart_place(tab).is_near((F64(perfect) + 0.3) * square_hump_width, 0.01)
}

test "the trace reaches the axle, and is under only the wheel's numbers, the cook's head and the bubble" {
  tab = open_game()
  tab.set_frame_rate(2)
  pave(tab, List.filled(each(1, 11), 1000) + [1200])
  wait(5s)
  expect tab.count(css(".traces ~ :not(.wheel-numbers, .cook-head, .callout)")) == 0
  expect tab.count(css(".scene :has(.traces) ~ *")) == 0
  expect tab.count(css(".traces ~ .cook-head .face")) == 1
  axle = numbers(tab, ".scene .axle", "transform")
  expect numbers(tab, ".traces g:last-child .trace", "d")[curve_end..] == axle
}

test "on an ideal road the trace passes under the cook's chin, with any wheel" {
  set_time_limit(120s)
  tab = open_at_size((1280, 800))
  for delivery in deliveries {
    tab.click(delivery.name)
    for milliseconds in delivery.wheel.holds {
      pave(tab, [milliseconds])
      expect is_trace_below_face(tab)
    }
  }

  // No wheel has a higher axle than one that reaches the workshop's ring.
  tab.visit("/?wheel=-97.-56_97.-56_0.130")
  expect tab.texts(css("h2")) == ["Homemade"] and is_trace_below_face(tab)
}

fn hills(tab: BrowserTab) -> List<Text> {
  ["far", "near"].map(layer => attribute(tab, ".scene > :has(.{layer}-hills)", "transform"))
}

test "the hills stay where they are as a rush's wheel is changed, and go back when it starts again" {
  set_time_limit(120s)
  tab = open_rush(frame_rate: 60)
  at_first = hills(tab)
  pave(tab, List.filled(12, 1000))

  // No wait is as long as a frame, so none is missed.
  var on_leg_one = hills(tab)
  while progress(tab).starts_with("Leg 1") {
    on_leg_one = hills(tab)
    wait(16ms)
  }

  expect hills(tab) == on_leg_one and on_leg_one != at_first
  tab.press("r")
  expect hills(tab) == at_first
}
