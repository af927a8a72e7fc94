// What the paver makes of each pour: its hum, and the news that its driver gives in the bubble.
import ./rules/hump { Hump }
import ./rules/trip { Trip }
import ./sound

// What came of the latest press.
pub type News = nothing_yet | overran | cast(Hump) | tapped | interrupted | new_wheel

pub var news = News.nothing_yet

pub fn start_pour(trip: Trip, time: F64) {
  sound.start_hum(trip.held_at(time) else panic("there's a pour"), trip.longest_pour())
}

// A pour that ends after the lead has run out casts nothing, but it's no tap.
pub fn finish_pour(humps: [Hump], is_in_time: Bool) {
  stop()
  for hump in humps { sound.finish(hump) }
  if humps.last() is some(hump) { @news = :cast(hump) } else if is_in_time { @news = :tapped }
}

pub fn lose_pour(is_in_time: Bool) {
  stop()
  if is_in_time { @news = :interrupted }
}

pub fn overrun() {
  stop()
  @news = :overran
}

pub fn stop() { sound.stop_hum() }

pub fn announce_new_wheel() { @news = :new_wheel }

pub fn reset() {
  stop()
  @news = :nothing_yet
}
