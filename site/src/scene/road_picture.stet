// The humps and the axle's trace, in the road's own coordinates.
import ./paths
import ../rules/road { Slab }
import ../rules/wheel { Wheel }

// How far below the axle the ground is. The deepest valley keeps a little road under it.
pub fn ground_depth(wheel: Wheel) -> F64 { wheel.radius() + 18.0 }

pub fn slab_outline(slab: Slab, ground: F64) -> Text {
  "{paths.curve(1.0, part => slab.surface(part))} V {ground} H {slab.start.to_fixed(2)} Z"
}

pub view SlabPicture(slab: Slab, ground: F64) {
  <g class="slab side-{slab.hump.side + 1}" class.lead-in={slab.number < 0}>
    <path d={slab_outline(slab, ground)}/>
    <text class="numeral" x={slab.middle()} y={ground - 17.0}>"{slab.hump.side + 1}"</text>
  </g>
}

// The line that the axle has drawn over one hump, with its distance from level shaded in.
pub view Trace(slab: Slab, up_to: F64) {
  live line = paths.curve(up_to, part => slab.axle(part))

  <path class="trace-error" d="{@line} V 0 Z"/>
  <path class="trace" d={@line}/>
}
