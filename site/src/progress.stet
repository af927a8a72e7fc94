// What the browser remembers of the player's deliveries and lunch rushes.
import storage
import ./rules/bests { Bests }
import ./rules/game { Settled }
import ./rules/rush_bests { RushBests }

live saved = storage.slot("square-wheels.bests", Bests())
pub live bests = @saved.value

live saved_rushes = storage.slot("square-wheels.rush-bests", RushBests())
pub live rush_bests = @saved_rushes.value

pub fn record(settled: Settled) {
  match settled {
    :delivery(id, soup) => @saved.change(it => it.record(id, soup))
    :rush(date, score) => @saved_rushes.change(it => it.record("{date}", score))
  }
}
