const space = Grip.key(" ")

// A rush, and the time of the latest event in it.
data Player { rush: Rush, time: F64 = 0.0 }

fn player() -> Player {
  Player { rush: Rush(Date.of(2027, 1, 9) else panic("it's a date")) }
}

fn Player.pour(edit self, pause: Int, held: Int) {
  @time += F64(pause)
  _ = @rush.press(space, @time)
  @time += F64(held)
  _ = @rush.release(space, @time)
}

fn Player.ride_on(edit self) {
  while @rush.ride() is not none {}
  if @rush.trip.run.is_delivered() and @rush.leg() < 5 { @rush.change_wheel(@time) }
}

fn expect_ended(rush: Rush, time: F64, ending: Ending, humps: Int, soup: Int) {
  expect rush.ending(time) == ending and rush.settled_score(time) == Score { humps, soup }
}

test "ideal holds deliver a full bowl on any date, with pauses as long as the breather" (
  date: Date,
) {
  var it = Player { rush: Rush(date) }
  for pause in [600, 500, 400, 300, 200, 100] {
    for _ in 0..it.rush.trip.run.length {
      expect it.rush.ending(it.time) is none
      it.pour(pause, it.rush.trip.run.next_hold())
      expect it.rush.lead.left == 3000
    }

    it.time += 60000.0
    it.ride_on()
  }

  expect_ended(it.rush, it.time, :served, 75, 500)
}

test "the breather is 100 ms shorter on each leg" {
  var it = player(), leads = List<Int>()
  for _ in 0..6 {
    it.pour(0, it.rush.trip.run.next_hold())
    it.pour(1000, it.rush.trip.run.next_hold())
    leads.push(it.rush.lead.left)
    while it.rush.trip.run.can_cast() { it.pour(0, it.rush.trip.run.next_hold()) }
    it.ride_on()
  }

  expect leads == [2600, 2500, 2400, 2300, 2200, 2100]
}

test "a hump earns its side's ideal, and a hold uses up the lead even after its hump stops growing" {
  var it = player()
  it.pour(0, 2500)
  expect it.rush.lead.left == 2100 and it.rush.trip.run.humps[0].held == 1500
}

test "humps that the cart hasn't reached yet decide the ending, and those after an empty bowl don't" {
  (held, ending, humps, soup): (Int, Ending, Int, Int) =
    each((200, :empty_bowl, 2, 0), (900, :out_of_road, 3, 440))
  var it = player()
  for _ in 0..3 { it.pour(0, held) }
  expect it.rush.ending(it.time + 3000.0) is none
  expect_ended(it.rush, it.time + 3001.0, ending, humps, soup)
}

test "a leg's last hump isn't cast if it's let go too late" {
  var it = player()
  for _ in 0..11 { it.pour(0, 1000) }
  it.pour(2001, 1000)
  expect_ended(it.rush, it.time, :out_of_road, 11, 500)
}

test "an interruption gives back a hold's lead, unless that had already run out" {
  (at, expected): (F64, Int) = each((3900.0, 1500), (4000.0, 1500), (4001.0, 0))
  var it = player()
  it.pour(0, 1000)
  expect it.rush.press(space, 2500.0)
  it.rush.interrupt(at)
  expect it.rush.lead.left_at(60000.0) == expected
  expect it.rush.press(space, 60000.0) == (expected > 0)
}

test "a press from before the wheel was changed does nothing, even if it's reported afterward" {
  var it = player()
  for _ in 0..12 { it.pour(0, 1000) }
  expect not it.rush.press(space, 12100.0)
  it.time = 15000.0
  it.ride_on()
  expect not it.rush.press(space, 14999.0) and it.rush.lead.phase == :waiting
  expect it.rush.press(space, 15000.0)
}

const thumb = Grip.pointer(1)

// The lead is 1,200 when Space is pressed at 2,800, and 300 when the thumb joins it at 3,700.
fn with_two_held() -> Rush {
  var it = player()
  it.pour(0, 1000)
  expect it.rush.press(space, 2800.0) and it.rush.press(thumb, 3700.0)
  it.rush
}

test "an interruption gives back all the time of the holds that it cuts off" {
  var rush = with_two_held()
  is_first_cast = each(true, false)
  if is_first_cast { expect rush.release(space, 3800.0).size == 1 }
  rush.interrupt(3900.0)
  expect rush.lead.left_at(60000.0) == if is_first_cast { 300 + 1600 } else { 1200 }
}

test "a second hold that ends first earns its lead when it's cast, if that's in time" {
  (first_ends, humps, lead): (F64, Int, Int) = each((4000.0, 2, 3000), (4001.0, 0, 0))
  var rush = with_two_held()
  expect rush.release(thumb, 3900.0).is_empty() and rush.lead.left_at(3900.0) == 100
  expect rush.release(space, first_ends).size == humps and rush.lead.left == lead
}

test "a second hold isn't cast once the lead has run out on the first" {
  var rush = with_two_held()
  expect rush.release(space, 4001.0).is_empty() and rush.release(thumb, 4700.0).is_empty()
  expect_ended(rush, 4700.0, :out_of_road, 1, 500)
}
