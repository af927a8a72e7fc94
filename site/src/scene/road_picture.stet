// The humps and the axle's trace, in the road's own coordinates.
import ./paths
import ../rules/road { Slab }
import ../rules/wheel { Wheel }

// How far below the axle the ground is. The deepest valley keeps a little road under it.
pub fn ground_depth(wheel: Wheel) -> F64 { wheel.radius() + 18.0 }

fn slab_outline(slab: Slab, ground: F64) -> Text {
  "{paths.curve(1.0, part => slab.surface(part))} V {ground} H {slab.start.to_fixed(2)} Z"
}

pub view SlabPicture(slab: Slab, ground: F64, is_wet: Bool = false) {
  <g class="slab side-{slab.hump.side + 1}" class.lead-in={slab.number < 0} class.wet={is_wet}>
    <path d={slab_outline(slab, ground)}/>
    if slab.width() > 24.0 {
      <text class="numeral" x={slab.middle()} y={ground - 14.0}>"{slab.hump.side + 1}"</text>
    }
  </g>
}

// The outline of the ideal hump, and a flag at its end.
pub view Chalk(slab: Slab, ground: F64) {
  live pole = ground + slab.surface(1.0).y + 62.0

  <g class="chalk side-{slab.hump.side + 1}">
    <path class="outline" d={slab_outline(slab, ground)}/>
    <g class="flag" transform="translate({slab.end()} {ground})">
      <path d="M 0 10 V {-@pole} l -30 11 l 30 11"/>
    </g>
  </g>
}

// The line that the axle has drawn over one hump, with its distance from level shaded in.
pub view Trace(slab: Slab, up_to: F64) {
  live line = paths.curve(up_to, part => slab.axle(part))

  <g>
    <path class="trace-error" class.spilled={slab.hump.spill() > 0} d="{@line} V 0 Z"/>
    <path class="trace-edge" d={@line}/>
    <path class="trace" d={@line}/>
  </g>
}
