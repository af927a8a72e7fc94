// How a finished trip is judged.
import ./run { Run }

// Only a lunch rush can run out of road.
pub type Ending = served | empty_bowl | out_of_road

pub const soup_for_two_stars = 350
pub const soup_for_three_stars = 470

pub fn stars_for(soup: Int) -> Int {
  claim 0 <= result <= 3 and (result == 0) == (soup <= 0)
  claim (result >= 2) == (soup >= 350) and (result == 3) == (soup >= 470)

  [1, soup_for_two_stars, soup_for_three_stars].count(needed => soup >= needed)
}

// Letting go too soon, or too late, on one side of one leg, and all the soup that it cost.
pub data Habit { leg: Size = 0, side: Size, is_early: Bool, loss: Int }

// This is none if nothing was spilled. A tie goes to the habit that showed first.
pub fn worst_habit(legs: [Run]) -> Habit? {
  var costs = Map<(Size, Size, Bool), Int>()
  for leg, run in legs {
    for i, loss in run.losses() {
      hump = run.humps[i]
      if loss > 0 {
        costs.get_or_insert((leg, hump.side, hump.error() < 0), 0) += loss
      }
    }
  }

  var worst: Habit? = none
  for (leg, side, is_early), loss in costs {
    if loss > (worst?.loss else 0) { worst = Habit { leg, side, is_early, loss } }
  }

  worst
}
