// The whole picture. The view follows the cart, whose axle is always at x = 0, and the ground is at
// y = 0. A wide window shows more to either side than the viewBox has.
import ./backdrop { Backdrop }
import ./cart_picture {
  Bowl, CookBody, CookHead, Handle, Mast, Tray, bowl_height, cook_distance, tray_height,
}
import ./diner_picture { Diner, place_setting }
import ./paths
import ./paver_picture { Paver }
import ./road_picture { Chalk, SlabPicture, Trace, ground_depth }
import ./spills { Puddle, Splash }
import ./wheel_picture { SpareWheel, WheelNumbers, WheelSlices }
import ../callout { CalloutPicture }
import ../play
import ../ride
import ../rules/point { Point }

// No road is drawn that's further from the cart than this.
const horizon = 1500.0

// In a rush the paver is further ahead, so the view is wider and the bubble follows it a little.
live extra_width = if play.rush is none { 0.0 } else { 80.0 }
live bubble_shift = (@road_end.x - ride.cart.x - 70.0).clamp(0.0, @extra_width)

live radius = play.delivery.wheel.radius()
live ground = ground_depth(play.delivery.wheel)
live pose = play.road.pose(ride.cart.x)
live at_axle = "translate({paths.coordinates(@pose.axle)})"
live slabs = play.road.slabs.filter(slab => slab.end() > ride.cart.x - horizon)
live diner_x = play.road.expected_end(play.run.length) + 140.0
live road_end = play.wet_slab?.surface(1.0) else play.road.next_ideal().surface(0.0)
live leg = play.rush?.leg() else 0
live tilt = ride.jolts.sum(jolt => jolt.tilt())
live is_alarmed = play.run.is_spilled() or ride.jolts.any(jolt => jolt.loss > 0)

pub view Scene() {
  live along_road = "translate({-ride.cart.x} {-@ground})"
  at_cook = "translate({-cook_distance} 16)"

  <svg
    class="scene"
    viewBox="-240 -430 {660.0 + @extra_width} 500"
    preserveAspectRatio="xMidYMax meet"
    role="img"
    aria-label="A soup cart following a paving machine"
  >
    <Backdrop traveled={ride.traveled}/>
    <g transform={@along_road} key={@leg} class.later-leg={@leg > 0}><Roadworks/></g>
    <g transform={at_cook}><CookBody traveled={ride.traveled}/></g>

    // The trace goes over the cart and the cook, who would hide its newest part, but not his face.
    <g class="traces" transform={@along_road}>
      for slab in @slabs if slab.start < ride.cart.x {
        <Trace slab={slab} up_to={slab.part_at(ride.cart.x)}/>
      }
    </g>

    // The wheel's numbers pass over the trace and the handle, which would hide them once a turn.
    <g class="wheel-numbers" transform={@along_road} key={@leg} class.later-leg={@leg > 0}>
      <g transform={@at_axle}><WheelNumbers wheel={play.road.wheel} turn={@pose.turn}/></g>
    </g>
    <g class="cook-head" transform={at_cook}>
      <CookHead traveled={ride.traveled} is_alarmed={@is_alarmed}/>
    </g>
    <CalloutPicture shift={@bubble_shift}/>
  </svg>
}

// These are drawn in the road's own coordinates.
view Roadworks() {
  <g
    class="diner"
    class.settling={not play.run.humps.is_empty()}
    style.translate="{@diner_x}px {@ground}px"
  >
    if play.rush?.next_wheel() is some(wheel) {
      <SpareWheel wheel={wheel}/>
    } else {
      <Diner is_served={ride.serving.carried() == 1.0}/>
    }
  </g>
  <line class="level" x1={play.road.slabs[0].start} x2={play.road.end() + horizon}/>

  // The wheel goes behind the road, which hides any corner that digs into a hump.
  <g class="axle" transform={@at_axle}>
    <Mast radius={@radius}/>
    <WheelSlices wheel={play.road.wheel} turn={@pose.turn}/>
  </g>
  for slab in @slabs { <SlabPicture slab={slab} ground={@ground}/> }
  if play.wet_slab is some(slab) {
    <SlabPicture slab={slab} ground={@ground} is_wet={true}/>
  }
  <g
    class="paver-place side-{play.run.next_side() + 1}"
    transform="translate({@road_end.x} {@ground})"
  >
    <g class.leaving={play.run.humps.size == play.run.length}>
      <Paver traveled={@road_end.x} height={@ground + @road_end.y} is_pouring={play.is_pouring}/>
    </g>
  </g>
  if play.run.can_cast() and play.delivery.is_chalked(play.run) {
    <Chalk slab={play.road.next_ideal()} ground={@ground}/>
  }
  <g transform={@at_axle}>
    <Handle ground={@ground + @pose.axle.y}/>
    <g transform="translate(0 {-tray_height(@radius)}) rotate({@tilt.to_fixed(2)})"><Tray/></g>
    <CarriedBowl/>
  </g>
  <Spills/>
}

// There's only one bowl, which is placed from the axle. It hops from the tray to the table, and
// shrinks on the way to suit that.
view CarriedBowl() {
  carried = ride.serving.carried()
  on_tray = Point { x: 0.0, y: tray_height(@radius) }
  on_table = Point { x: @diner_x, y: -@ground } + place_setting - @pose.axle
  hop = Point { x: 0.0, y: 300.0 * carried * (1.0 - carried) }
  place = paths.coordinates(on_tray + (on_table - on_tray) * carried + hop)

  <g
    class="bowl"
    transform="translate({place}) rotate({@tilt.to_fixed(2)}) scale({1.0 - 0.3 * carried})"
  >
    <Bowl soup={play.delivery.soup} amount={play.run.soup} tilt={@tilt}/>
  </g>
}

view Spills() {
  <g class="spills" fill={play.delivery.soup.color}>
    for number, loss in play.run.losses() key number {
      if loss > 0 {
        <Puddle x={play.road.slab(number).middle()} ground={@ground} loss={loss}/>
      }
    }
    for jolt in ride.jolts {
      <Splash jolt={jolt} rim={tray_height(@radius) + bowl_height} ground={@ground}/>
    }
  </g>
}
