// The most soup that has been delivered on each wheel, by the delivery's id.
import json { Json }
import ./delivery { Delivery, deliveries }

pub type Bests { soup: Map<Text, Int> = Map() }
pub Bests is Json

pub fn Bests.new() -> Bests { Bests {} }

pub fn Bests.on(self, id: Str) -> Int { @soup.get(id) else 0 }

pub fn Bests.record(edit self, id: Str, soup: Int) {
  claim @on(id) == max(old @on(id), soup)
  claim every other: Text { other == id or @on(other) == old @on(other) }

  if soup > @on(id) { @soup[id] = soup }
}

// The first delivery that hasn't been made yet, or the very first if they all have.
pub fn Bests.next_to_play(self) -> Delivery {
  deliveries.first_where(it => @on(it.id()) == 0) else deliveries[0]
}
