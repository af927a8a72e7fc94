// The humps of one road: which side each is for, how many the cart has ridden, and how much soup is
// left. A run knows nothing of presses or their times, which are trip.stet's.
import ./hump { Held, Hold, Hump, longest_hold }

pub const full_bowl = 500

// How much soup a cart can set out with.
pub type Bowlful = Int where 1 <= it <= full_bowl

// A press that's shorter than this many milliseconds is taken for a slip, and casts nothing.
pub const shortest_press = 150

pub type Run {
  // The ideal hold for each side of the wheel, in the order that they meet the road.
  pub readonly holds: List<Hold>,
  // How many humps it takes to reach the customer.
  pub readonly length: Size,
  pub readonly humps: List<Hump>,
  // How many of the humps the cart has rolled onto.
  pub readonly ridden: Size,
  // This is a full bowl, except on the later legs of a lunch rush.
  pub readonly starting_soup: Bowlful,
  pub readonly soup: Int,
}
  claim @holds.size > 0 and @ridden <= @humps.size <= @length
  // Humps meet the sides in strict order, one hump to a side.
  claim every i, hump in @humps {
    hump.side == i % @holds.size and hump.ideal == @holds[hump.side]
  }
  // Soup is lost to the humps that were ridden, and to nothing else.
  claim @soup == max(@starting_soup - @humps[..@ridden].sum(hump => hump.spill()), 0)
  claim 0 <= @soup <= 500
  // The cart goes no further than the hump that empties the bowl.
  claim @ridden == 0 or @humps[..@ridden - 1].sum(hump => hump.spill()) < @starting_soup
  // A perfectly timed road never spills soup.
  claim if @humps.all(hump => hump.held == hump.ideal) { @soup == @starting_soup }

pub fn Run.new(take holds: List<Hold>, length: Size, soup: Bowlful = full_bowl) -> Run {
  require holds.size > 0

  claim result.holds == holds and result.length == length and result.humps.is_empty()
  claim result.starting_soup == soup

  Run { holds, length, humps: [], ridden: 0, starting_soup: soup, soup }
}

pub fn Run.next_side(self) -> Size { @humps.size % @holds.size }
pub fn Run.next_hold(self) -> Hold { @holds[@next_side()] }

pub fn Run.can_cast(self) -> Bool {
  claim result == (@humps.size < @length and @soup > 0)

  @humps.size != @length and not @is_spilled()
}

pub fn Run.is_spilled(self) -> Bool { @soup == 0 }

pub fn Run.is_delivered(self) -> Bool {
  // Nobody is served before the whole road has been laid and ridden, or from an empty bowl.
  claim result
    == (@humps.size == @length
      and @ridden == @humps.size
      and @humps.sum(hump => hump.spill()) < @starting_soup)

  @ridden == @length and @soup > 0
}

// Adds a hump for a press of this many milliseconds, and returns whether it did.
pub fn Run.cast(edit self, press: Int) -> Bool {
  claim result == (old @can_cast() and press >= 150)
  claim if not result { identical(self, old self) }
  claim if result {
    @humps.size == old @humps.size + 1
      and @humps[..old @humps.size] == old @humps
      and @humps[old @humps.size].held == min(press, old @next_hold() * 3 / 2)
  }

  claim identical(self, Run { ..old self, humps: @humps })

  if not @can_cast() or press < shortest_press { return false }
  held = Held(min(press, longest_hold(@next_hold())))
  @humps.push(Hump { side: @next_side(), ideal: @next_hold(), held })
  true
}

// Rolls the cart onto the next hump, if there's one and any soup to carry, and returns that hump.
pub fn Run.ride(edit self) -> Hump? {
  claim (result is none) == (old @ridden == old @humps.size or old @soup == 0)
  claim if result is some(hump) {
    hump == @humps[old @ridden] and @ridden == old @ridden + 1
  } else {
    identical(self, old self)
  }

  claim identical(self, Run { ..old self, ridden: @ridden, soup: @soup })
  claim @soup <= old @soup

  if @is_spilled() { return none }
  hump = try @humps.get(@ridden)
  @ridden += 1
  @soup = max(@soup - hump.spill(), 0)
  hump
}

// The run as it will be once the cart has caught up with the paver, or has emptied its bowl.
pub fn Run.caught_up(self) -> Run {
  claim identical(result, Run { ..self, ridden: result.ridden, soup: result.soup })
  claim result.soup == max(@starting_soup - @humps.sum(hump => hump.spill()), 0)
  claim result.ridden == @humps.size or result.soup == 0

  var run = self
  while run.ride() is not none {}
  run
}

// The soup that the diner will get, from when the last hump is cast. It's none if she'll get none.
pub fn Run.soup_to_deliver(self) -> Int? {
  spec left = @starting_soup - @humps.sum(hump => hump.spill())
  claim (result is not none) == (@humps.size == @length and left > 0)
  claim if result is some(soup) { soup == left }
  claim if @is_delivered() { result == @soup }

  run = @caught_up()
  if run.is_delivered() { run.soup } else { none }
}

// The soup that each ridden hump cost. The one that empties the bowl costs only what was left.
pub fn Run.losses(self) -> List<Int> {
  claim result.size == @ridden and result.sum() == @starting_soup - @soup

  // No hump is blamed for another's spill.
  claim every i, loss in result {
    0 <= loss <= @humps[i].spill()
      and (loss == @humps[i].spill() or result[..i + 1].sum() == @starting_soup)
  }

  var losses = List<Int>(), left: Int = @starting_soup
  for i, hump in @humps[..@ridden] {
    invariant left == max(@starting_soup - @humps[..i].sum(it => it.spill()), 0)
    invariant losses.sum() == @starting_soup - left

    loss = min(hump.spill(), left)
    losses.push(loss)
    left -= loss
  }

  losses
}

// More humps can only spill more, and make no difference to where a bowl has emptied.
pub proof fn empties_at_one_hump(run: Run, longer: Run) {
  require longer.starting_soup == run.starting_soup and longer.humps.size >= run.humps.size
  require longer.humps[..run.humps.size] == run.humps

  claim longer.humps.sum(hump => hump.spill()) >= run.humps.sum(hump => hump.spill())
  claim if run.soup == 0 and longer.soup == 0 { longer.ridden == run.ridden }

  if run.soup == 0 and longer.soup == 0 {
    if longer.ridden > run.ridden {
      spills_add_up(longer.humps, run.ridden, longer.ridden - 1)
    } else if longer.ridden < run.ridden {
      spills_add_up(run.humps, longer.ridden, run.ridden - 1)
    }
  }
}

proof fn spills_add_up(humps: [Hump], fewer: Int, more: Int) {
  require 0 <= fewer <= more <= humps.size

  claim humps[..fewer].sum(hump => hump.spill()) <= humps[..more].sum(hump => hump.spill())

  if fewer < more { spills_add_up(humps, fewer, more - 1) }
}
