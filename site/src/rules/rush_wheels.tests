import ./design { code_of, from_code }

fn day(text: Str) -> Date { Date.parse(text) else panic("{text} is a date") }

fn expect_fair_wheels(date: Date) {
  wheels = wheels_for(date)
  expect wheels.map(wheel => wheel.corners.size) == [4, 3, 3, 4, 5, 6]
  expect wheels[0].holds == [1000, 1000, 1000, 1000] and wheels[1].holds == [1180, 1180, 1180]
  for wheel in wheels[2..] {
    expect from_code(code_of(wheel))?.holds == wheel.holds
    holds = wheel.holds.sorted()
    expect holds[0] >= 500 and holds[holds.size - 1] <= 1400
    for i in 1..holds.size { expect holds[i] - holds[i - 1] >= 50 }
  }
}

test "any date has the Square, the Triangle and four wheels with fair holds" (date: Date) {
  expect_fair_wheels(date)
}

test "the first and last dates that a link can have, and a leap day, have wheels with fair holds" {
  expect_fair_wheels(day(each("0000-01-01", "1969-12-31", "2028-02-29", "9999-12-31")))
}

test "no new wheel comes twice in two years" {
  set_time_limit(120s)
  dates = day("2027-01-01").through(day("2028-12-31"))
  codes = dates.flat_map(date => wheels_for(date)[2..].map(code_of))
  expect Set.of(codes).size == 4 * 731
}

// Links and saved bests rely on a date's wheels staying as they are.
test "9 January 2027 keeps its wheels" {
  expect wheels_for(day("2027-01-09"))[2..].map(code_of) == [
    "-104.-4_87.-35_40.67",
    "-38.-96_73.-100_31.90_-52.52",
    "-43.-80_45.-98_89.72_36.116_-70.24",
    "-36.-103_28.-74_106.-19_77.73_-68.82_-117.-35",
  ]
}
