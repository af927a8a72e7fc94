// The whole trip at a glance: a cell for each hump, with the axle's trace across it and the soup
// that it cost. The trace is magnified, since an error that spills may move the axle very little.
import ./play
import ./ride
import ./rules/point { Point }
import ./rules/road { Slab }
import ./scene/paths

// Each cell is drawn in a box that's 100 wide, and reaches this far above and below level.
const reach = 24.0

// Small heights are magnified five times, and larger ones less, so that none leaves its cell.
fn magnified(slab: Slab, part: F64) -> Point {
  Point { x: 100.0 * part, y: reach * (5.0 * slab.axle(part).y / reach).tanh() }
}

pub view Strip() {
  live losses = play.run.losses()

  <figure class="strip">
    <figcaption>
      <span>"The axle's trace, magnified, and the ml spilled"</span>
      if play.rush is none {
        <span class="count">"{play.run.humps.size} of {play.run.length} humps"</span>
      } else {
        <span>"This leg"</span>
      }
    </figcaption>
    <ol>
      for number in 0..play.run.length {
        <Cell number={number} loss={@losses.get(number) else 0}/>
      }
    </ol>
  </figure>
}

view Cell(number: Int, loss: Int) {
  live slab: Slab? = if number < play.run.humps.size { play.road.slab(number) } else { none }
  live crossed = @slab?.part_at(ride.cart.x) else 0.0

  <li
    class="side-{number % play.run.holds.size + 1}"
    class.cast={@slab is not none}
    class.dipped={(@slab?.hump.error() else 0) < 0}
  >
    <svg viewBox="0 -26 100 52" preserveAspectRatio="none" aria-hidden="true">
      <path class="level" d="M 0 0 H 100"/>
      if @slab is some(slab) and @crossed > 0.0 {
        line = paths.curve(@crossed, part => magnified(slab, part))
        <path class="trace-error" class.spilled={loss > 0} d="{line} V 0 Z"/>
        <path class="trace" d={line}/>
      }
    </svg>
    if loss > 0 {
      <span class="loss"><span class="wide-only">"−"</span>"{loss}"</span>
    }
  </li>
}
