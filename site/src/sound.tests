import test_tabs { css, open_tab, wait }
import ./helpers { Ear, hold, keystone_holds, keystone_link, pave, soup }

with test_tabs, Speaker = Ear {}

// A note slides by equal ratios in equal times, and then stays at its last pitch.
fn pitch_at(note: Note, milliseconds: Int) -> F64 {
  note.from * (note.to / note.from).pow(min(F64(milliseconds) / 1000.0 / note.length, 1.0))
}

test "on every side the hum climbs an octave a second, for as long as that side can be held" {
  tab = open_tab(keystone_link)
  tab.set_frame_rate(4)
  for ideal in keystone_holds + keystone_holds {
    tab.key_down("space")
    wait(Duration.from_ms(ideal))
    expect Speaker.hums.size == 1
    hum = Speaker.hums[0]
    expect hum.from == 165.0 and hum.delay == 0.0 and hum.length.is_near(F64(ideal) * 0.0015, 1e-9)
    expect pitch_at(hum, 500).is_near(233.345, 0.001)

    // A perfect hump rings an octave above where the hum had got to, and then a fifth above that.
    Speaker.rings = []
    tab.key_up("space")
    expect Speaker.rings.size >= 2
    expect Speaker.rings[0].from.is_near(2.0 * pitch_at(hum, ideal), 1e-6)
    expect Speaker.rings[1].from.is_near(3.0 * pitch_at(hum, ideal), 1e-6)
  }
}

type Ending = tap | release | overrun | leave | restart | other_wheel | mute

test "the hum stops, however the pour ends" {
  ending = each(Ending.all)
  tab = open_tab("/")
  tab.set_frame_rate(4)
  tab.key_down("space")
  wait(if ending == :tap { 100ms } else { 600ms })
  expect Speaker.hums.size == 1
  match ending {
    :tap | :release => tab.key_up("space")
    :overrun => wait(1200ms)
    :leave => tab.hide()
    :restart => tab.press("r")
    :other_wheel => tab.click("Wedge")
    :mute => tab.press("m")
  }

  expect Speaker.hums.is_empty()
}

test "the hum goes on when a dialog is asked for" {
  tab = open_tab("/")
  tab.key_down("space")
  wait(600ms)
  tab.press(each("?", "w"))
  expect Speaker.hums.size == 1
}

test "the hum goes on through a spill, but stops when the bowl is empty" {
  tab = open_tab("/")
  wait(4s)
  pave(tab, [200, 200])
  tab.key_down("space")
  wait(900ms)
  expect soup(tab) == "246 ml" and Speaker.hums.size == 1
  wait(500ms)
  expect soup(tab) == "0 ml" and Speaker.hums.is_empty()
}

test "a press that pours nothing starts no hum" {
  tab = open_tab("/")
  tab.set_frame_rate(4)
  tab.key_down("space")
  tab.click(css(".pedal"))
  expect Speaker.hums.size == 1
  wait(1s)
  tab.key_up("space")
  pave(tab, List.filled(11, 1000))
  tab.key_down("space")
  expect Speaker.hums.is_empty()
}

test "a hump that spills doesn't ring its side's pitch" {
  tab = open_tab("/")
  hold(tab, 1040)
  expect Speaker.rings.map(note => note.from) == [660.0]
  hold(tab, 1041)
  expect Speaker.rings.map(note => note.from) == [660.0, 130.0]
}

test "a muted game makes no sound" {
  tab = open_tab("/")
  tab.set_frame_rate(4)
  tab.press("m")
  tab.key_down("space")
  wait(1300ms)
  expect Speaker.hums.is_empty()
  tab.key_up("space")
  pave(tab, List.filled(11, 1000))
  wait(4s)
  expect tab.is_visible("413 ml delivered") and Speaker.rings.is_empty()
}

test "a spill splashes, and the fanfare has a note for each star and one more" {
  tab = open_tab("/")
  tab.set_frame_rate(4)
  pave(tab, List.filled(11, 1000))
  wait(4s)
  hold(tab, 1160)
  Speaker.rings = []
  wait(4s)

  // That's a rising drip for each 10 ml, and then two stars.
  expect soup(tab) == "460 ml" and Speaker.rings.count(note => note.to > note.from) == 4
  expect Speaker.rings[4..].map(note => note.from) == [523.25, 659.26, 783.99]
}
