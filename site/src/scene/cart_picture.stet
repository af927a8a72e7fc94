// The cart, with its axle at the origin, and the cook who pushes it.
import ../rules/delivery { Soup }
import ../rules/run { full_bowl }

const bowl = "M -66 -62 C -66 -20 -44 -2 -24 -2 H 24 C 44 -2 66 -20 66 -62 Z"

pub const bowl_height = 62.0

// How high the soup stands in a full bowl.
const full_depth = 50.0

// The cook walks this far behind the axle, and holds the handle this far above the ground.
pub const cook_distance = 192.0
const grip_height = 72.0

// How far the tray is above the axle, which leaves room for the wheel's corners to pass.
pub fn tray_height(radius: F64) -> F64 { radius + 18.0 }

pub view Mast(radius: F64) { <Tube path="M 0 0 V {3.0 - tray_height(radius)}"/> }

pub view Handle(ground: F64) {
  <Tube path="M 0 0 L {46.0 - cook_distance} {ground - grip_height} h -14"/>
  <circle class="hub" r="9"/>
}

view Tube(path: Str) {
  <path class="frame-edge" d={path}/>
  <path class="frame" d={path}/>
}

// The bowl is glass, so that the soup's level shows. Its foot is at the origin, and the soup
// sloshes against its tilt.
pub view Bowl(soup: Soup, amount: Int, tilt: F64) {
  live depth = full_depth * F64(amount) / F64(full_bowl)

  <clipPath id="bowl"><path d={bowl}/></clipPath>
  if amount > 0 {
    for puff in 0..3 {
      <path class="steam puff-{puff}" d="M {puff * 28 - 28} -72 q -9 -10 0 -20 t 0 -20"/>
    }
  }
  <path class="glass" d={bowl}/>
  <g clip-path="url(#bowl)">
    if amount > 0 {
      <g
        class="soup"
        transform="translate(0 {-2.0 - @depth}) rotate({-1.5 * tilt})"
        fill={soup.color}
      >
        <rect x="-90" width="180" height="90"/>
        <rect class="froth" x="-90" width="180" height="5"/>
      </g>
    }
  </g>
  <path class="shine" d="M -52 -42 q 4 17 17 26"/>
  <path class="bowl-edge" d={bowl}/>
  <rect class="lip" x="-71" y="-66" width="142" height="7" rx="3.5"/>
}

pub view Tray() {
  <rect class="tray" x="-52" y="-2" width="104" height="9" rx="4.5"/>
}

// The cook takes a step for every 55 units that the cart goes, and sinks a little in each.
fn stride(traveled: F64) -> F64 { (traveled * 0.057).sin() }
fn sinking(traveled: F64) -> F64 { 3.0 * stride(traveled).abs() }

// He stands at the origin, and is tall enough to have his chin above the largest wheel's axle.
pub view CookBody(traveled: F64) {
  <g class="cook">
    <Leg swing={-17.0 * stride(traveled)}/>
    <Leg swing={17.0 * stride(traveled)}/>
    <g transform="translate(0 {sinking(traveled).to_fixed(2)})">
      <path class="whites" d="M -25 -76 C -34 -136 -22 -176 2 -176 S 36 -132 29 -76 Z"/>
      <path class="scarf" d="M -13 -176 h 30 l -4 11 h -20 l -14 6 l 3 -11 Z"/>
    </g>
    <path class="sleeve-edge" d="M 0 -150 Q 0 -104 29 -92"/>
    <path class="sleeve" d="M 0 -150 Q 0 -104 29 -92"/>
    <circle class="skin" cx="36" cy="-88" r="7"/>
  </g>
}

pub view CookHead(traveled: F64, is_alarmed: Bool) {
  <g transform="translate(0 {(sinking(traveled) - 54.0).to_fixed(2)})">
    <circle class="skin face" cx="4" cy="-140" r="21"/>
    <path class="skin" d="M 23 -144 a 6 6 0 1 1 0 11"/>
    <path
      class="whites"
      d="M -15 -152 v -14 a 14 14 0 0 1 0 -27 a 19 19 0 0 1 34 -3 a 14 14 0 0 1 3 28 v 14 Z"
    />
    <circle class="cheek" cx="3" cy="-134" r="4.5"/>
    if is_alarmed {
      <circle class="whites" cx="13" cy="-144" r="6"/>
      <ellipse class="dark" cx="15" cy="-125" rx="4" ry="5"/>
    }
    <circle class="dark" cx="14" cy="-144" r="2.4"/>
    <path class="dark" d="M 25 -133 q -9 -3 -15 3 q 8 6 15 -3 Z"/>
  </g>
}

view Leg(swing: F64) {
  <g transform="translate(2 -82) rotate({swing.to_fixed(2)})">
    <path class="trousers" d="M -10 0 h 20 l -3 74 h -14 Z"/>
    <path class="dark" d="M -8 73 h 16 q 13 1 13 9 h -29 Z"/>
  </g>
}
