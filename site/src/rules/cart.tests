fn after_a_second(frames: Int) -> Cart {
  var cart = Cart { x: 0.0 }
  for _ in 0..frames { cart.roll(125.0, 1.0 / F64(frames)) }
  cart
}

test "the cart goes as far in a second at any frame rate" {
  // That's 125 (1 - 4.2 e^-3.2).
  expect after_a_second(each(1, 30, 144)).x.is_near(103.6, 0.01)
}

test "the cart only goes forward, and comes to rest at its stop" {
  var cart = Cart { x: 0.0 }
  for _ in 0..240 {
    before = cart.x
    cart.roll(125.0, 1.0 / 60.0)
    expect before <= cart.x <= 125.0
  }

  expect cart == Cart { x: 125.0 }
}

test "the cart pulls up within 1.5 s, even from a standstill on the widest hump" {
  // A hold of 3.6 s makes a hump 450 wide, and 85% of that is left when the cart feels it.
  (stop, frames) = (each(15.0, 106.0, 383.0), each(1, 6, 90))
  var cart = Cart { x: 0.0 }
  for _ in 0..frames {
    before = cart.x
    cart.pull_up(stop, 1.5 / F64(frames))
    expect before <= cart.x
  }

  expect cart == Cart { x: stop }
}

test "in a rush the cart moves on every frame, and reaches the road's end as the lead runs out" {
  (end, frames) = (each(20.0, 180.0, 400.0), each(2, 6, 180))
  var cart = Cart { x: 0.0 }
  for left in reverse 0..frames {
    before = cart.x
    cart.close_in(end, 3.0 * F64(left) / F64(frames), 3.0 / F64(frames))
    expect before < cart.x and (cart.x == end) == (left == 0)
  }
}

test "it makes up the ground that a quick paver gains, at any frame rate" {
  frames = each(1, 30, 144)
  var cart = Cart { x: 0.0 }
  for frame in 1..=frames {
    cart.close_in(300.0, 3.0 - F64(frame) / F64(frames), 1.0 / F64(frames))
  }

  // Two seconds of lead call for 120, and of the other 80 there's 80 e^-1.5 left.
  expect (300.0 - cart.x).is_near(137.85, 0.01)
}
