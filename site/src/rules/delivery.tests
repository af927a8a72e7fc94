test "the wheels go from squares to triangles to lopsided shapes" {
  expect deliveries.map(it => it.wheel.corners.size) == [4, 4, 3, 3, 3, 4, 4, 5]
  expect deliveries.map(it => Set.of(it.wheel.holds).size) == [1, 1, 1, 2, 3, 4, 4, 5]
}

test "on a lopsided wheel, the right hold for one side spills on any other" {
  holds = deliveries[each(4..8)].wheel.holds.sorted()
  for i in 1..holds.size { expect holds[i] - holds[i - 1] > 40 }
}

test "the chalk runs out, but comes back for a side that spilled" {
  triangle = deliveries[2]
  var run = triangle.start(), chalked = List<Bool>()
  for press in [1180, 1180, 900, 1180, 1300, 1220, 1180, 1180, 1180, 1180, 1180, 1180] {
    chalked.push(triangle.is_chalked(run))
    expect run.cast(press)
  }

  expect chalked[..6].all(it => it)
  expect chalked[6..] == [false, true, false, false, false, false]
}
