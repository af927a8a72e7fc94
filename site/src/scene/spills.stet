// Soup that has left the bowl, in the road's own coordinates.
import ../rules/jolt { Jolt }

// The drops start at the bowl's rim, which is `rim` above the axle.
pub view Splash(jolt: Jolt, rim: F64, ground: F64) {
  for i, drop in jolt.drops() key i {
    y = -rim - drop.y
    if y < ground + 14.0 {
      <circle class="drop" cx={jolt.x + drop.x} cy={y} r={4 + i % 4}/>
    }
  }
}

// A puddle's area is in proportion to the soup in it.
pub view Puddle(x: F64, ground: F64, loss: Int) {
  <g transform="translate({x} {ground + 14.0}) scale({F64(loss).sqrt() / 6.0})">
    <path
      class="puddle"
      d="M -34 0 c 0 -6 16 -4 26 -6 s 40 -1 40 4 s -12 4 -18 7 s -48 3 -48 -5 Z M 38 3 a 5 2 0 1 0 0 -0.1 Z"
    />
  </g>
}
