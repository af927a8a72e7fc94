// The bowl's way from the cart to the table. It's only for show, since a Run has already counted
// the soup. Times are in seconds, from when the cart felt its last hump.

// By this time the cart has pulled up, and its last jolt has died away.
const lifted_at = 1.5

const landed_at = 2.0

// On a small phone the result covers the table, so the soup is left in view for a moment first.
const over_at = 2.35

pub data Serving { age: F64 = 0.0 }

// How far the bowl has gone, from 0 on the cart to 1 on the table.
pub fn Serving.carried(self) -> F64 {
  part = ((@age - lifted_at) / (landed_at - lifted_at)).clamp(0.0, 1.0)
  part * part * (3.0 - 2.0 * part)
}

pub fn Serving.is_over(self) -> Bool { @age >= over_at }
