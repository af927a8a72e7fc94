fn after_a_second(frames: Int) -> Cart {
  var cart = Cart { x: 0.0 }
  for _ in 0..frames { cart.roll(125.0, 1.0 / F64(frames)) }
  cart
}

test "the cart goes as far in a second at any frame rate" {
  // That's 125 (1 - 4.2 e^-3.2).
  expect after_a_second(each(1, 30, 144)).x.is_near(103.6, 0.01)
}

test "the cart only goes forward, and comes to rest at its stop" {
  var cart = Cart { x: 0.0 }
  for _ in 0..240 {
    before = cart.x
    cart.roll(125.0, 1.0 / 60.0)
    expect before <= cart.x <= 125.0
  }

  expect cart == Cart { x: 125.0 }
}
