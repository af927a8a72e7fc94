import test_tabs { BoundingBox, BrowserTab, css, open_blank_tab, wait }
import ./speaker { Note, Speaker }

// What a player would hear: the hums that are sounding now, and every ring so far.
pub data Ear { hums: List<Note> = [], rings: List<Note> = [] }

pub Ear is Speaker {
  fn start_hum(edit self, note: Note) { @hums.push(note) }

  // Like the real speaker, this can only stop the latest hum.
  fn stop_hum(edit self) { _ = @hums.pop() }

  fn ring(edit self, note: Note) { @rings.push(note) }
}

// The simulated browser has no audio, so a test with the real speaker on has to run in Chromium,
// slowly.
pub fn muted_tab() -> BrowserTab {
  tab = open_blank_tab()
  tab.store(:local, "square-wheels.muted", "true")
  tab
}

pub fn open_game() -> BrowserTab {
  tab = muted_tab()
  tab.visit("/")
  tab
}

// A page has to be given its touch screen before it loads.
pub fn open_with_touch(address: Str = "/") -> BrowserTab {
  tab = muted_tab()
  tab.add_touch_screen()
  tab.visit(address)
  tab
}

// For tests of the layout. A style's transitions keep real time and not the test's, so they're off.
pub fn open_at_size(size: (Int, Int)) -> BrowserTab {
  tab = open_game()
  tab.set_frame_rate(2)
  tab.set_reduced_motion(true)
  tab.resize(size.0, size.1)
  tab
}

// A wheel whose first side is so short that the paver would give up on it before any other side is
// done. Its holds were worked out apart from this code.
pub const keystone_link = "/?wheel=-25.-100_25.-100_90.80_-60.70"
pub const keystone_holds: List<Int> = [400, 1180, 1040, 1010]

pub fn open_keystone() -> BrowserTab {
  tab = muted_tab()
  tab.visit(keystone_link)
  tab
}

// The holds of each leg on that date were worked out apart from this code, from the wheels'
// corners.
pub const rush_link = "/?rush=2027-01-09"

pub const rush_holds: List<List<Int>> = [
  [1000, 1000, 1000, 1000],
  [1180, 1180, 1180],
  [740, 810, 940],
  [830, 1120, 670, 920],
  [680, 1170, 540, 930, 770],
  [500, 690, 740, 1040, 940, 810],
]

pub fn open_rush(frame_rate: Int = 4) -> BrowserTab {
  tab = muted_tab()
  tab.visit(rush_link)
  tab.set_frame_rate(frame_rate)
  tab
}

// Pauses between the holds, and not after the last.
pub fn pave_with_pauses(tab: BrowserTab, holds: [Int], pause: Duration) {
  for i, milliseconds in holds {
    if i > 0 { wait(pause) }
    hold(tab, milliseconds)
  }
}

// Paves these legs perfectly, and waits after each for as long as a change of wheel may take.
pub fn pave_legs(tab: BrowserTab, legs: [List<Int>]) {
  for holds in legs {
    pave_with_pauses(tab, holds + holds + holds, 100ms)
    wait(5s)
  }
}

pub fn lead(tab: BrowserTab) -> Text { tab.texts(css(".lead strong")).join("") }
pub fn progress(tab: BrowserTab) -> Text { tab.texts(css(".progress")).join("") }
pub fn ending(tab: BrowserTab) -> Text { tab.texts(css(".result h2")).join("") }

pub const bests_slot = "square-wheels.bests"
pub const rushes_slot = "square-wheels.rush-bests"
pub const draft_slot = "square-wheels.draft"

pub fn saved_bests(tab: BrowserTab) -> Text? { tab.stored(:local, bests_slot) }
pub fn saved_rushes(tab: BrowserTab) -> Text? { tab.stored(:local, rushes_slot) }

// What's saved if these are the best rushes. Each is a date, its humps and its soup.
pub fn rushes(bests: [(Str, Int, Int)]) -> Text {
  entries = bests.map(((date, humps, soup)) => "\"{date}\":\{\"humps\":{humps},\"soup\":{soup}\}")
  "\{\"scores\":\{{entries.join(",")}\}\}"
}

// What's saved if the only best rush is this one, on the link's date.
pub fn only_rush(humps: Int, soup: Int) -> Text { rushes([("2027-01-09", humps, soup)]) }

// The ways to leave a trip or a rush.
pub type Exit = restart | wheel | todays_rush | workshop | reload | close | hide

pub fn leave(tab: BrowserTab, exit: Exit) {
  match exit {
    :restart => tab.press("r")
    :wheel => tab.click("Wedge")
    :todays_rush => tab.click("Lunch rush")
    :workshop => {
      tab.press("w")
      tab.click("Pave its road")
    }
    :reload => tab.reload()
    :close => tab.close()
    :hide => tab.hide()
  }
}

pub fn hold(tab: BrowserTab, milliseconds: Int, key: Str = "space") {
  tab.key_down(key)
  wait(Duration.from_ms(milliseconds))
  tab.key_up(key)
}

pub fn pave(tab: BrowserTab, holds: [Int]) {
  for milliseconds in holds { hold(tab, milliseconds) }
}

// A key, or a finger or the mouse on whatever a selector finds.
pub type Thumb = key(Text) | finger(on: Text, number: Int) | mouse(on: Text)

pub fn put_down(tab: BrowserTab, thumb: Thumb) {
  match thumb {
    :key(name) => tab.key_down(name)
    :finger(on, number) => tab.finger_down(css(on), 20.0 * F64(number), 20.0, finger: number)
    :mouse(on) => {
      tab.hover(css(on))
      tab.pointer_down()
    }
  }
}

pub fn lift(tab: BrowserTab, thumb: Thumb) {
  match thumb {
    :key(name) => tab.key_up(name)
    :finger(_, number) => tab.finger_up(finger: number)
    :mouse(_) => tab.pointer_up()
  }
}

// Puts a finger on a point of the window, whatever is there.
pub fn touch_at(tab: BrowserTab, x: F64, y: F64) {
  page = tab.bounding_box(css("body"))
  tab.finger_down(css("body"), x - page.x, y - page.y)
}

// Each hold goes from one time to another, in milliseconds from now. They may overlap.
pub fn play_holds(tab: BrowserTab, holds: [(Thumb, Int, Int)]) {
  events = holds.flat_map(((thumb, from, to)) => [(from, true, thumb), (to, false, thumb)])
  var now = 0
  for (time, is_press, thumb) in events.sorted_by(event => event.0) {
    wait(Duration.from_ms(time - now))
    now = time
    if is_press { put_down(tab, thumb) } else { lift(tab, thumb) }
  }
}

pub fn news(tab: BrowserTab) -> Text { tab.texts(css(".stage [role=status]")).join("") }

// The side numbers on the humps that the player has finished.
pub fn cast_sides(tab: BrowserTab) -> List<Text> {
  tab.texts(css(".scene .slab:not(.lead-in):not(.wet) text"))
}

pub fn attribute(tab: BrowserTab, selector: Str, name: Str) -> Text {
  tab.attribute(css(selector), name) else panic("{selector} has no {name}")
}

// The numbers in a path, a transform or a style.
pub fn numbers(tab: BrowserTab, selector: Str, name: Str) -> List<F64> {
  text = attribute(tab, selector, name).replace("(", " ").replace(")", " ").replace("px", " ")
  text.words().list().filter_map(word => word.to_float())
}

// A curve across a hump is drawn through 25 points, so its far end starts at this one of a path's
// numbers.
pub const curve_end = 2 * 24

// The width of the Square's ideal hump, which is 2 asinh(1) times half of its side of 142.
pub const square_hump_width = 125.155

// How far along the road the axle is.
pub fn cart_place(tab: BrowserTab) -> F64 { numbers(tab, ".scene .axle", "transform")[0] }

// The x and y of each corner of the workshop's wheel.
pub fn corners(tab: BrowserTab) -> List<F64> { numbers(tab, ".board .rim", "d") }

pub fn soup(tab: BrowserTab) -> Text { tab.texts(css(".gauge strong")).join("") }

pub fn is_inside(box: BoundingBox, frame: BoundingBox) -> Bool {
  frame.x <= box.x <= frame.x + frame.width - box.width
    and frame.y <= box.y <= frame.y + frame.height - box.height
}

pub fn is_trace_below_face(tab: BrowserTab) -> Bool {
  face = tab.bounding_box(css(".face"))
  face.y + face.height < tab.bounding_box(css(".traces")).y
}
