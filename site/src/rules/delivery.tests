import ./design { regular }

test "the wheels go from squares to triangles to lopsided shapes" {
  expect deliveries.map(it => it.wheel.corners.size) == [4, 4, 3, 3, 3, 4, 4, 5]
  expect deliveries.map(it => Set.of(it.wheel.holds).size) == [1, 1, 1, 2, 3, 4, 4, 5]
}

test "on a lopsided wheel, the right hold for one side spills on any other" {
  holds = deliveries[each(4..8)].wheel.holds.sorted()
  for i in 1..holds.size { expect holds[i] - holds[i - 1] > 40 }
}

test "the chalk runs out, but comes back for a side that spilled" {
  triangle = deliveries[2]
  var run = triangle.start(), chalked = List<Bool>()
  for press in [1180, 1180, 900, 1180, 1300, 1220, 1180, 1180, 1180, 1180, 1180, 1180] {
    chalked.push(triangle.is_chalked(run))
    expect run.cast(press)
  }

  expect chalked[..6].all(it => it)
  expect chalked[6..] == [false, true, false, false, false, false]
}

test "each delivery leads on to the next, and neither the last nor a homemade one leads anywhere" {
  for i in 1..8 { expect deliveries[i - 1].next()?.name == deliveries[i].name }
  expect deliveries[7].next() is none and homemade(regular(4)).next() is none
}

test "no two wheels share a best score, even a homemade square and the rack's" {
  all = deliveries + List.filled_by(6, i => homemade(regular(3 + i)))
  expect Set.of(all.map(it => it.id())).size == 14
}

test "a homemade road is whole turns of at least 15 humps, and the first half of those is chalked" {
  (sides, humps, chalked) = each((3, 15, 9), (4, 16, 8), (5, 15, 10), (7, 21, 14), (8, 16, 8))
  delivery = homemade(regular(sides))
  var run = delivery.start()
  expect run.length == humps
  while run.can_cast() {
    expect delivery.is_chalked(run) == (run.humps.size < chalked)
    expect run.cast(run.next_hold())
  }
}
