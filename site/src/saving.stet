// A score is saved as soon as it's settled, since the player may not wait for the cart.
import browser
import ./play
import ./progress
import ./ride

// A frame alone can't be sure that the road has run out, since a release may be on its way. So the
// time counts only once the result has appeared, or the player gives the game up.
live settled =
  play.game.settled(sure_until: if ride.shows_result { play.latest_frame } else { none })

task save_when_settled {
  run while @settled is some(score)

  progress.record(score)
}

// The task can't do this, since the game is gone by the time that it would look.
pub fn save_before_giving_up() {
  if play.game.settled(sure_until: window.performance.now()) is some(score) {
    progress.record(score)
  }
}
