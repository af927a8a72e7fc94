import ./delivery { deliveries }

const space = Grip.key(" ")

fn lunch_date() -> Date { Date.of(2027, 1, 9) else panic("it's a date") }
fn new_rush() -> Game { :lunch(Rush(lunch_date())) }

// Casts a hump with no pause before it.
fn pour(edit game: Game, edit now: F64, held: Int) {
  expect game.press(space, now)
  now += F64(held)
  expect game.release(space, now).size == 1
}

fn ride_all(edit game: Game) {
  while game.ride() is not none {}
}

test "a trip is being paved until the cart has ridden to its ending" {
  (held, humps, ending): (Int, Int, Ending) = each((1000, 12, :served), (200, 2, :empty_bowl))
  var game = Game.ordinary(Trip(deliveries[0])), now = 0.0
  for _ in 0..humps { pour(edit game, edit now, held) }
  game.pause(now)
  expect game.stage(now + 60000.0) == :paving
  ride_all(edit game)
  expect game.stage(now) == :ended(ending) and game.again().stage(now) == :paving
}

test "each leg of a rush waits, races and is paved, and after the last the soup is served" {
  var game = new_rush(), now = 0.0
  for leg in 0..6 {
    expect game.stage(now) == :waiting
    while game.trip().run.can_cast() {
      expect game.trip().run.humps.is_empty() or game.stage(now) == :racing
      pour(edit game, edit now, game.trip().run.next_hold())
    }

    expect game.stage(now) == if leg < 5 { :between_legs } else { :arriving }
    ride_all(edit game)
    expect game.stage(now) == if leg < 5 { :between_legs } else { :ended(:served) }
    if leg < 5 { game.change_wheel(now) }
  }

  expect game.legs().size == 6 and game.again().stage(now) == :waiting
}

test "a rush is out of road once its lead has run out, unless it was paused in time" {
  var game = new_rush(), now = 0.0
  pour(edit game, edit now, 1000)
  expect game.stage(4000.0) == :racing and game.stage(4001.0) == :ended(:out_of_road)
  game.pause(4000.0)
  expect game.stage(60000.0) == :paused
}

test "a rush whose lead runs out before the hump that empties its bowl races on to that hump" {
  var game = new_rush(), now = 0.0
  for _ in 0..2 { pour(edit game, edit now, 200) }
  expect game.stage(60000.0) == :racing
  ride_all(edit game)
  expect game.stage(60000.0) == :ended(:empty_bowl)
}

test "running out of road is settled by a time that's sure, or by an event that came too late" {
  var game = new_rush(), now = 0.0
  pour(edit game, edit now, 1100)
  score = Settled.rush(lunch_date(), Score { humps: 1, soup: 480 })
  expect game.settled(none) is none and game.settled(4100.0) is none
  expect game.settled(4101.0) == score
  expect not game.press(space, 4101.0) and game.settled(none) == score
}
