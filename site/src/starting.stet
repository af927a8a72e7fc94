// The ways to give up the game that's under way and start another.
import locale
import ./link { forget_link }
import ./play
import ./ride
import ./rules/delivery { Delivery }
import ./rules/game { Game }
import ./rules/rush { Rush }
import ./rules/trip { Trip }
import ./saving { save_before_giving_up }

pub fn start_trip(take delivery: Delivery) {
  forget_link()
  set_out(:ordinary(Trip(delivery)))
}

pub fn start_todays_rush() {
  today = locale.local_date(Clock.now()) else panic("the browser knows its own time zone")
  forget_link()
  set_out(:lunch(Rush(today)))
}

pub fn start_again() { set_out(play.game.again()) }

fn set_out(take next: Game) {
  save_before_giving_up()
  play.begin(next)
  ride.reset()
  Window.focus("pedal")

  // If there's no room for both, the picture wins, since it pours too.
  Window.scroll_into_view("pedal")
  Window.scroll_into_view("stage")
}
