// A score is saved as soon as it's settled, since the player may not wait for the cart.
//
// A frame alone can't be sure that the road has run out, since a release may be on its way. That's
// settled by an event that came too late, by the result's appearing, or by giving the game up.
import browser
import ./play
import ./progress
import ./ride

task save_during_play {
  restart on play.game.settled(sure_until: none), ride.shows_result

  save_if_settled(sure_until: if ride.shows_result { play.latest_frame } else { none })
}

// The task can't do this, since the game is gone by the time that it would look.
pub fn save_before_giving_up() { save_if_settled(sure_until: window.performance.now()) }

fn save_if_settled(sure_until: F64?) {
  if play.game.settled(sure_until) is some(score) { progress.record(score) }
}
