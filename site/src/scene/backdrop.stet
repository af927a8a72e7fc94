// The countryside. Each layer is a tile that repeats, and the further ones slide by more slowly.

const tile_width = 1200.0

pub view Backdrop(traveled: F64) {
  <Layer shift={0.0}><NightSky/></Layer>
  <g class="sun"><circle class="halo" r="62"/><circle r="40"/></g>
  <Layer shift={traveled * 0.06}>
    <Cloud x={130.0} y={-372.0} size={0.8}/>
    <Cloud x={620.0} y={-300.0} size={1.15}/>
    <Cloud x={930.0} y={-345.0} size={0.65}/>
  </Layer>
  <Layer shift={traveled * 0.15}>
    <path
      class="far-hills"
      d="M 0 -170 C 120 -170 150 -250 290 -250 S 440 -150 600 -150 S 760 -222 900 -222 S 1080 -170 1201 -170 V 1 H 0 Z"
    />
  </Layer>
  <Layer shift={traveled * 0.35}>
    <Tree x={70.0} y={-68.0} size={0.8}/>
    <Cottage x={500.0} y={-96.0}/>
    <Tree x={575.0} y={-94.0} size={1.0}/>
    <Tree x={612.0} y={-86.0} size={0.7}/>
    <Tree x={880.0} y={-44.0} size={1.1}/>
    <Cottage x={1090.0} y={-70.0}/>
    <path
      class="near-hills"
      d="M 0 -80 C 100 -80 140 -52 250 -52 S 400 -102 520 -102 S 700 -48 850 -48 S 1080 -80 1201 -80 V 1 H 0 Z"
    />
  </Layer>
  <rect class="verge" x="-3000" width="6000" height="80"/>
  <rect class="gravel" x="-3000" width="6000" height="30"/>
  <Layer shift={traveled}><Verge/></Layer>
}

view Layer(shift: F64, children: view()) {
  <g transform="translate({(-shift.floor_mod(tile_width)).to_fixed(2)} 0)">
    for tile in -2..3 {
      <g transform="translate({F64(tile) * tile_width} 0)">children()</g>
    }
  </g>
}

// Each star is a dot on one path. Steps that share no factor with the tile's size scatter them.
const stars = List.filled_by(36, i => "M {i * i * 97 % 1193} {-230 - i * 137 % 499} h 0").join(" ")

view NightSky() { <path class="stars" d={stars}/> }

view Cloud(x: F64, y: F64, size: F64) {
  <path
    class="cloud"
    transform="translate({x} {y}) scale({size})"
    d="M -62 0 a 17 17 0 0 1 4 -34 a 30 30 0 0 1 54 -14 a 24 24 0 0 1 42 12 a 18 18 0 1 1 6 36 Z"
  />
}

view Tree(x: F64, y: F64, size: F64) {
  <path
    class="tree"
    transform="translate({x} {y}) scale({size})"
    d="M -2 0 v -16 C -26 -18 -20 -52 0 -74 C 20 -52 26 -18 2 -16 V 0 Z"
  />
}

view Cottage(x: F64, y: F64) {
  <g class="cottage" transform="translate({x} {y})">
    <path class="wall" d="M -26 4 v -34 h 52 v 34 Z"/>
    <path class="roof" d="M -32 -29 l 12 -22 h 26 v -8 h 8 v 8 h 6 l 12 22 Z"/>
    <path class="window" d="M -17 -22 h 10 v 10 h -10 Z M 7 -22 h 10 v 10 h -10 Z"/>
  </g>
}

view Verge() {
  for i in 0..9 {
    <path
      class="tuft"
      d="M {i * 131 + i * i * 7 % 60} {48 + i * 5 % 14} l -5 -8 m 5 8 v -11 m 0 11 l 6 -9"
    />
    <ellipse class="pebble" cx={i * 127 + 70} cy={9 + i * 7 % 15} rx="4" ry="2"/>
  }
}
