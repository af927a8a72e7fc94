expect [0, 1, 349, 350, 469, 470, 500].map(stars_for) == [0, 1, 1, 2, 2, 3, 3]

fn run_of(presses: [Int]) -> Run {
  var run = Run([1000, 1000], presses.size)
  for press in presses { _ = run.cast(press) }
  while run.ride() is not none {}
  run
}

fn habit_after(presses: [Int]) -> Habit? { worst_habit([run_of(presses)]) }

test "the worst habit adds up its humps, and keeps early ones apart from late ones" {
  // Side 1 loses 30 late and 20 early, and side 2 loses 20 early twice.
  expect habit_after([1130, 900, 900, 900]) == Habit { side: 1, is_early: true, loss: 40 }
  expect habit_after([1100, 900]) == Habit { side: 0, is_early: false, loss: 20 }
  expect habit_after([1040, 960]) is none
}

test "sides with the same number on different legs are different habits" {
  // Side 1 loses 20 on each of two legs, and side 2 loses 30 on the second.
  legs = [run_of([1100]), run_of([1100, 1130])]
  expect worst_habit(legs) == Habit { leg: 1, side: 1, is_early: false, loss: 30 }
}
