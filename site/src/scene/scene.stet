// The whole picture. The view follows the cart, whose axle is always at x = 0, and the ground is at
// y = 0. A wide window shows more to either side than the viewBox has.
import ./paths
import ./road_picture { SlabPicture, Trace, ground_depth }
import ./wheel_picture { WheelPicture }
import ../play

// Nothing is drawn that's further from the cart than this.
const horizon = 1500.0

pub view Scene() {
  live ground = ground_depth(play.road.wheel)
  live pose = play.road.pose(play.cart.x)
  live slabs = play.road.slabs.filter(slab => slab.end() > play.cart.x - horizon)

  <svg
    class="scene"
    viewBox="-250 -440 660 510"
    preserveAspectRatio="xMidYMax meet"
    role="img"
    aria-label="A soup cart following a paving machine"
  >
    <g transform="translate({-play.cart.x} {-@ground})">
      <line class="level" x1={play.road.slabs[0].start} x2={play.road.end() + horizon}/>
      // The wheel goes behind the road, which hides any corner that digs into a hump.
      <g class="axle" transform="translate({paths.coordinates(@pose.axle)})">
        <WheelPicture wheel={play.road.wheel} turn={@pose.turn}/>
      </g>
      for slab in @slabs { <SlabPicture slab={slab} ground={@ground}/> }
      for slab in @slabs if slab.start < play.cart.x {
        <Trace slab={slab} up_to={slab.part_at(play.cart.x)}/>
      }
    </g>
  </svg>
}
