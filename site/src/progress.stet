// What the browser remembers of the player's deliveries.
import storage
import ./rules/bests { Bests }

live saved = storage.slot("square-wheels.bests", Bests())
pub live bests = @saved.value

pub fn record(id: Str, soup: Int) { @saved.change(it => it.record(id, soup)) }
