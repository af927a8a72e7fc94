// A wheel that rolls forever on its ideal road.
import ../rules/road { Road }
import ../rules/run { Run }
import ../rules/wheel { Wheel }
import ../scene/paths
import ../scene/road_picture { SlabPicture }
import ../scene/wheel_picture { WheelPicture }

const seconds_per_turn = 4.5

// After one turn of the wheel, this many of even the narrowest humps reach the picture's edge.
const extra_humps = 8

pub view Preview(wheel: Wheel) {
  var turned = 0.0
  live road = ideal_road(wheel)
  live pose = @road.pose(@turned * wheel.sides.sum(side => side.width))

  task roll {
    run while not Window.matches_media("(prefers-reduced-motion: reduce)")

    loop {
      now = await Window.next_frame()
      @turned = (now / 1000.0 / seconds_per_turn).floor_mod(1.0)
    }
  }

  <svg
    class="preview"
    viewBox="-270 -150 540 305"
    role="img"
    aria-label="Your wheel on its ideal road"
  >
    <path class="level" d="M 0 0 H 270"/>
    <path class="trace" d="M 0 0 H -270"/>
    <g transform="translate({-@pose.axle.x} 0)">
      <g class="axle" transform="translate({paths.coordinates(@pose.axle)})">
        <WheelPicture wheel={wheel} turn={@pose.turn}/>
        <circle class="hub" r="7"/>
      </g>
      for slab in @road.slabs { <SlabPicture slab={slab} ground={160.0}/> }
    </g>
  </svg>
}

fn ideal_road(wheel: Wheel) -> Road {
  var run = Run(wheel.holds, wheel.holds.size + extra_humps)
  while run.cast(run.next_hold()) {}
  Road(wheel, run)
}
