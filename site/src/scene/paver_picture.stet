// The paving machine, on the ground at the origin. It drags a board along the end of the road, and
// the hump swells up behind that. `height` is how high the road's end is.
pub view Paver(traveled: F64, height: F64, is_pouring: Bool) {
  live hose = "M 8 {6.0 - height} C 50 {6.0 - height} 40 -12 84 -12 S 120 -62 150 -66"

  <g class="paver" class.pouring={is_pouring}>
    <path class="hose-edge" d={@hose}/>
    <path class="hose" d={@hose}/>
    <rect class="steel" y={-height - 8.0} width="9" height={height + 8.0} rx="2"/>
    <g class="body">
      for puff in 0..3 { <circle class="smoke puff-{puff}" cx="291" cy="-126" r="9"/> }
      <rect class="steel" x="287" y="-118" width="8" height="44"/>
      <Drum traveled={traveled}/>
      <path class="paint" d="M 226 -70 v -68 h 38 l 12 52 h 22 q 8 0 8 8 v 8 Z"/>
      <path class="pane" d="M 234 -130 h 24 l 9 40 h -33 Z"/>
      <circle class="skin" cx="248" cy="-104" r="9"/>
      <path class="scarf" d="M 236 -107 h 24 h -3 a 9 10 0 0 0 -18 0 Z"/>
      <rect class="scarf" x="220" y="-144" width="50" height="8" rx="4"/>
      <rect class="paint" x="140" y="-72" width="168" height="34" rx="7"/>
      <path class="stripes" d="M 150 -44 l 12 -22 m 8 22 l 12 -22 m 8 22 l 12 -22"/>
      <circle class="lamp" cx="298" cy="-56" r="6"/>
    </g>
    <rect
      class="track"
      x="138"
      y="-38"
      width="170"
      height="36"
      rx="18"
      stroke-dashoffset={-traveled}
    />
    for i in 0..4 {
      <g transform="translate({157 + i * 44} -20) rotate({(traveled * 4.5).to_fixed(1)})">
        <circle class="steel" r="12"/>
        <path class="spokes" d="M -7 0 h 14 M 0 -7 v 14"/>
      </g>
    }
  </g>
}

// The bands slide along the drum as the paver moves, so that it seems to turn.
view Drum(traveled: F64) {
  shape = "M -48 -13 L -22 -32 H 22 Q 42 -28 42 0 Q 42 28 22 32 H -22 L -48 13 Z"

  <g transform="translate(184 -100) rotate(-14)">
    <clipPath id="drum"><path d={shape}/></clipPath>
    <path class="whites" d={shape}/>
    <g clip-path="url(#drum)">
      <path
        class="bands"
        transform="translate({(-traveled).floor_mod(36.0).to_fixed(2)} 0)"
        d="M -96 36 l 20 -72 m 16 72 l 20 -72 m 16 72 l 20 -72 m 16 72 l 20 -72 m 16 72 l 20 -72"
      />
    </g>
    <path class="bowl-edge" d={shape}/>
  </g>
}
