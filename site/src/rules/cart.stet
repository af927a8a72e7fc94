// How the cart follows the paver. It's drawn along as if by a spring that's damped just enough not
// to overshoot, so it rolls on steadily while humps keep coming, and glides to a stop if they
// don't.

const stiffness = 3.2

pub data Cart { x: F64, speed: F64 = 0.0 }

// This is the spring's exact solution, so the motion is the same at any frame rate.
pub fn Cart.roll(edit self, stop: F64, seconds: F64) {
  claim not (@x > stop)

  behind = stop - @x
  drift = @speed - stiffness * behind
  decay = (-stiffness * seconds).exp()
  @x = stop + (drift * seconds - behind) * decay
  @speed = (@speed - stiffness * drift * seconds) * decay
  if @x > stop - 0.2 { self = Cart { x: stop } }
}

// The spring takes seconds over its last few units, which would keep the diner waiting. So at the
// end of the road it pulls from a little further on.
pub fn Cart.pull_up(edit self, stop: F64, seconds: F64) {
  claim not (@x > stop)

  @roll(stop + 20.0, seconds)
  if @x > stop { self = Cart { x: stop } }
}

// In a lunch rush, the cart keeps this far from the road's end for each second of lead.
pub const rush_speed = 60.0

// Rolls at the speed that reaches the road's end just as the lead runs out, so the cart never
// stands still. If the paver has pulled further ahead than that calls for, it also makes up ground.
// `lead` is what's left after these seconds.
pub fn Cart.close_in(edit self, end: F64, lead: F64, seconds: F64) {
  claim if old @x <= end { old @x <= @x <= end }

  if seconds <= 0.0 { return }
  steady_gap = (end - @x) * lead / (lead + seconds)
  gap = steady_gap - max(steady_gap - rush_speed * lead, 0.0) * (1.0 - (-1.5 * seconds).exp())
  if end - gap > @x {
    self = Cart { x: min(end - gap, end), speed: (end - gap - @x) / seconds }
  }
}
