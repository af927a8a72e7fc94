fn after_a_second(frames: Int) -> Cart {
  var cart = Cart { x: 0.0 }
  for _ in 0..frames { cart.roll(125.0, 1.0 / F64(frames)) }
  cart
}

test "the cart goes as far in a second at any frame rate" {
  // That's 125 (1 - 4.2 e^-3.2).
  expect after_a_second(each(1, 30, 144)).x.is_near(103.6, 0.01)
}

test "the cart only goes forward, and comes to rest at its stop" {
  var cart = Cart { x: 0.0 }
  for _ in 0..240 {
    before = cart.x
    cart.roll(125.0, 1.0 / 60.0)
    expect before <= cart.x <= 125.0
  }

  expect cart == Cart { x: 125.0 }
}

test "the cart pulls up within 1.5 s, even from a standstill on the widest hump" {
  // A hold of 3.6 s makes a hump 450 wide, and 85% of that is left when the cart feels it.
  (stop, frames) = (each(15.0, 106.0, 383.0), each(1, 6, 90))
  var cart = Cart { x: 0.0 }
  for _ in 0..frames {
    before = cart.x
    cart.pull_up(stop, 1.5 / F64(frames))
    expect before <= cart.x
  }

  expect cart == Cart { x: stop }
}
