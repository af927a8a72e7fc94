// One hump of road, and what it costs in soup. Times are in milliseconds, and soup is in
// milliliters.

// How long a side asks the player to hold. Much less than the least of these can't be timed by
// hand.
pub type Hold = Int where 300 <= it <= 2400

// How long the player did hold.
pub type Held = Int where 0 <= it <= 3600

// An error of up to this much rocks the soup, but doesn't take it over the rim.
pub const forgiven_error = 40

const error_per_milliliter = 3

pub data Hump { side: Size, ideal: Hold, held: Held }

pub table Verdict | label: Str {
  perfect         | "Spot on"
  close           | "Close enough"
  short           | "Too short"
  long            | "Too long"
}

// A hump stops growing when it's half as long again as it should be.
pub fn longest_hold(ideal: Hold) -> Held { ideal * 3 / 2 }

// This is negative for a hump that was let go too soon.
pub fn Hump.error(self) -> Int { @held - @ideal }

pub fn Hump.error_size(self) -> Int {
  claim (result == 0) == (@held == @ideal)
  claim result >= 0

  @error().abs()
}

pub fn Hump.spill(self) -> Int {
  claim (result == 0) == (@ideal - 40 <= @held <= @ideal + 40)
  claim 0 <= result <= 1100

  // Each 3 ms past the 40, or part of 3, spills a milliliter.
  claim if result > 0 { 3 * result - 3 < (@held - @ideal).abs() - 40 <= 3 * result }

  max(@error_size() - forgiven_error, 0).ceil_div(error_per_milliliter)
}

pub fn Hump.verdict(self) -> Verdict {
  claim (result is :short | :long) == (@spill() > 0)
  claim if result == :short { @held < @ideal }
  claim if result == :long { @held > @ideal }

  match @error_size() {
    0..=15 => :perfect
    size if size <= forgiven_error => :close
    else => if @error() < 0 { :short } else { :long }
  }
}

// Nobody loses soup by timing a hump better.
pub proof fn a_closer_hold_never_spills_more(closer: Hump, further: Hump) {
  require (closer.held - closer.ideal).abs() <= (further.held - further.ideal).abs()

  claim closer.spill() <= further.spill()
}
