// The most soup that has been delivered on each wheel, by the delivery's name.
import json { Json }
import ./delivery { Delivery, deliveries }

pub type Bests { soup: Map<Text, Int> = Map() }
pub Bests is Json

pub fn Bests.new() -> Bests { Bests {} }

pub fn Bests.on(self, name: Str) -> Int { @soup.get(name) else 0 }

pub fn Bests.record(edit self, name: Str, soup: Int) {
  claim @on(name) == max(old @on(name), soup)
  claim every other: Text { other == name or @on(other) == old @on(other) }

  if soup > @on(name) { @soup[name] = soup }
}

// The first delivery that hasn't been made yet, or the very first if they all have.
pub fn Bests.next_to_play(self) -> Delivery {
  deliveries.first_where(it => @on(it.name) == 0) else deliveries[0]
}
