// The delivery that's under way.
import ./rules/cart { Cart }
import ./rules/delivery { deliveries }
import ./rules/road { Road }

pub var delivery = deliveries[0]
pub var run = deliveries[0].start()
pub live road = Road(@delivery.wheel, @run.humps)
pub var cart = Cart { x: -420.0 }

// The cart waits on top of the newest hump, so it never runs out of road.
live stop = @road.slab(@run.humps.size - 1).middle()

task roll {
  run while @cart.x < @stop

  var last_frame = await Window.next_frame()
  loop {
    now = await Window.next_frame()
    @cart.roll(@stop, (now - last_frame) / 1000.0)
    last_frame = now
  }
}
