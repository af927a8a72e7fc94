import test_tabs { BrowserTab, css, wait }
import ./helpers {
  Exit, ending, hold, leave, muted_tab, news, numbers, only_rush, open_game, open_rush, pave,
  pave_legs, pave_with_pauses, progress, rush_holds, rush_link, rushes, rushes_slot, saved_bests,
  saved_rushes, soup,
}

with test_tabs

fn score(tab: BrowserTab) -> Text { tab.texts(css(".rush-score")).join("") }
fn best(tab: BrowserTab) -> Text { tab.texts(css(".rush-best")).join("") }

fn run_out_after(tab: BrowserTab, holds: [Int]) {
  tab.press("r")
  pave(tab, holds)
  wait(8s)
}

test "running out of road counts, and an empty bowl after fewer humps doesn't beat it" {
  tab = open_rush()
  pave_with_pauses(tab, List.filled(5, 1000), 1s)
  wait(3s)
  expect ending(tab) == "Out of road"
  expect score(tab) == "Lunch rush of 2027-01-09 4 of 75 humps, 500 ml left"
  expect best(tab) == "Best for this date: 4 humps and 500 ml."

  tab.click("Try again")
  pave(tab, [200, 200, 200])
  wait(6s)
  expect ending(tab) == "The bowl is empty" and tab.texts(css(".strip .loss")) == ["−254", "−246"]
  expect score(tab) == "Lunch rush of 2027-01-09 2 of 75 humps, 0 ml left"
  expect best(tab) == "Best for this date: 4 humps and 500 ml."
}

test "a cart that's out of road stands for a second and a half before the result appears" {
  tab = open_rush(frame_rate: 60)
  hold(tab, 1000)
  wait(4400ms)
  expect news(tab) == "Out of road: The cart caught up" and tab.count(css(".result")) == 0
  wait(300ms)
  expect ending(tab) == "Out of road"
  expect score(tab) == "Lunch rush of 2027-01-09 1 of 75 humps, 500 ml left"
}

test "a best is most humps and then most soup, and each date has its own" {
  set_time_limit(120s)
  tab = open_rush(frame_rate: 2)
  for (holds, expected) in [
    (List<Int>() + [100], "0 humps and 500 ml"),
    ([1100], "1 hump and 480 ml"),
    ([1070], "1 hump and 490 ml"),
    ([1130], "1 hump and 490 ml"),
    ([200, 200], "2 humps and 0 ml"),
    ([1000], "2 humps and 0 ml"),
  ] {
    run_out_after(tab, holds)
    expect best(tab) == "Best for this date: {expected}."
  }

  tab.visit("/?rush=2027-01-10")
  run_out_after(tab, [1000])
  expect best(tab) == "Best for this date: 1 hump and 500 ml."
  expect saved_rushes(tab) == rushes([("2027-01-09", 2, 0), ("2027-01-10", 1, 500)])
}

test "one bowl lasts all six legs, and is served with the usual stars" {
  set_time_limit(240s)
  tab = open_rush(frame_rate: 2)
  pave_legs(tab, rush_holds[..1])
  pave_with_pauses(tab, [1180, 1380] + List.filled(7, 1180), 100ms)
  wait(5s)
  expect progress(tab) == "Leg 3 of 6, three sides · 21 of 75 humps" and soup(tab) == "446 ml"
  pave_legs(tab, rush_holds[2..])
  expect ending(tab) == "446 ml delivered" and tab.count(css(".result .earned")) == 2
  expect score(tab) == "Lunch rush of 2027-01-09 75 of 75 humps, 446 ml left"
  expect tab.texts(css(".advice")) == ["Letting go late on side 2 of leg 2 cost the most: 54 ml."]

  // The bowl has shrunk to suit the table, and holds that soup.
  expect numbers(tab, ".bowl", "transform")[3].is_near(0.7, 1e-9)
  expect numbers(tab, ".soup", "transform")[1].is_near(-46.6, 1e-9)
  expect tab.texts(css(".result .row button")) == ["Try again", "Copy link"]
  tab.click("Copy link")
  expect (tab.copied() else "").ends_with("/?rush=2027-01-09")

  tab.reload()
  run_out_after(tab, [1000])
  expect best(tab) == "Best for this date: 75 humps and 446 ml."
  expect tab.count(css(".rack .earned")) == 0 and saved_bests(tab) is none
}

test "a rush that's given up is recorded if its lead had run out, and not otherwise" {
  is_out = each(false, true)
  tab = open_rush(frame_rate: 1)
  pave(tab, [1000, 1100])
  wait(if is_out { 3001ms } else { 3000ms })
  leave(tab, each(Exit.all))
  wait(10s)
  expect saved_rushes(open_game()) == if is_out { some(only_rush(2, 480)) } else { none }
}

test "a finished leg isn't a finished rush" {
  tab = open_rush(frame_rate: 2)
  pave(tab, List.filled(12, 1000))
  wait(each(1500ms, 10s))
  tab.press("r")
  expect tab.stored_keys(:local) == ["square-wheels.muted"]
}

test "two tabs that rush at once keep each other's bests" {
  (first, second) = (open_rush(frame_rate: 2), muted_tab())
  second.visit("/?rush=2027-01-10")
  second.set_frame_rate(2)
  hold(first, 1000)
  hold(second, 1100)
  wait(8s)
  expect saved_rushes(first) == rushes([("2027-01-09", 1, 500), ("2027-01-10", 1, 480)])
}

test "saved text that can't be read counts as no bests" {
  tab = muted_tab()
  tab.store(:local, rushes_slot, "soup")
  tab.visit(rush_link)
  tab.set_frame_rate(2)
  run_out_after(tab, [1000])
  expect best(tab) == "Best for this date: 1 hump and 500 ml."
}
