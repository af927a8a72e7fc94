import ./paths
import ../rules/point { Point }
import ../rules/wheel { Wheel }

// A wheel with its axle at the origin.
pub view WheelPicture(wheel: Wheel, turn: F64 = 0.0) {
  <WheelSlices wheel={wheel} turn={turn}/>
  <WheelNumbers wheel={wheel} turn={turn}/>
}

// Each side has a slice in the color of its humps.
pub view WheelSlices(wheel: Wheel, turn: F64) {
  <g class="wheel" transform="rotate({turn.to_degrees().to_fixed(2)})">
    for side in 0..wheel.corners.size {
      (from, to) = wheel.ends(side)
      <path
        class="slice side-{side + 1}"
        d="{paths.through([Point { x: 0.0, y: 0.0 }, from, to])} Z"
      />
    }
    <path class="rim" d={outline(wheel)}/>
  </g>
}

// Each slice has a number, which stays upright as the wheel turns.
pub view WheelNumbers(wheel: Wheel, turn: F64) {
  for side in 0..wheel.corners.size {
    (from, to) = wheel.ends(side)
    place = paths.coordinates(((from + to) * 0.34).turned(turn))
    <text class="numeral side-{side + 1}" transform="translate({place})">"{side + 1}"</text>
  }
}

// The next leg's wheel, which waits on a stand at the end of the road.
pub view SpareWheel(wheel: Wheel) {
  <g class="spare" transform="translate(110 -105) scale(0.75)">
    <path class="frame-edge" d="M -60 140 L 0 0 L 60 140"/>
    <WheelPicture wheel={wheel}/>
    <circle class="hub" r="9"/>
  </g>
}

pub fn outline(wheel: Wheel) -> Text {
  "{paths.through(wheel.corners.map(corner => corner.point()))} Z"
}
