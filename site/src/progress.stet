// What the browser remembers of the player's deliveries and lunch rushes.
import storage
import time { Date }
import ./rules/bests { Bests }
import ./rules/rush_bests { RushBests, Score }

live saved = storage.slot("square-wheels.bests", Bests())
pub live bests = @saved.value

pub fn record(id: Str, soup: Int) { @saved.change(it => it.record(id, soup)) }

live saved_rushes = storage.slot("square-wheels.rush-bests", RushBests())
pub live rush_bests = @saved_rushes.value

pub fn record_rush(date: Date, score: Score) {
  @saved_rushes.change(it => it.record("{date}", score))
}
