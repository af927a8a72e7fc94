import ../rules/point { Point }

// Where the bowl goes on the table.
pub const place_setting = Point { x: 86.0, y: 72.0 }

// The customer, who waits at a table at the end of the road.
pub view Diner(is_served: Bool) {
  <path class="spokes" d="M 80 0 V -50 M 56 0 h 48 M 14 -90 q -3 -12 1 -22"/>
  <circle class="scarf" cx="15" cy="-116" r="8"/>
  <path class="pane" d="M 10 -94 h 8 l 5 22 h -18 Z"/>
  <g transform="translate(80 0)"><Customer is_served={is_served}/></g>
  <path class="whites tablecloth" d="M -2 -72 h 164 l 5 24 h -174 Z"/>
}

view Customer(is_served: Bool) {
  <path class="spokes" d="M 92 0 v -44 h 36 V 0 M 128 -44 l 4 -48"/>
  <path class="trousers" d="M 120 -46 H 88 V -8 H 74 V -52 q 0 -10 10 -10 h 36 Z"/>
  <path class="dark" d="M 89 -9 V 0 H 62 q 0 -9 12 -9 Z"/>
  <path class="coat" d="M 88 -54 C 84 -92 94 -106 106 -106 S 128 -90 124 -54 Z"/>
  <circle class="hair" cx="121" cy="-140" r="9"/>
  <circle class="skin" cx="104" cy="-122" r="18"/>
  <path class="hair" d="M 87 -129 a 18 18 0 1 1 33 16 q -6 -18 -33 -16 Z"/>
  <circle class="dark" cx="96" cy="-122" r="2.2"/>
  <path class="spokes" d={if is_served { "M 92 -113 q 6 6 12 -1" } else { "M 93 -112 h 7" }}/>

  // She waves her spoon when the soup comes.
  <g transform="translate(102 -90) rotate({if is_served { 20 } else { 0 }})">
    <path class="spokes" d="M -32 8 v -22"/>
    <ellipse class="steel" cx="-32" cy="-19" rx="4.5" ry="7"/>
    <path class="coat" d="M 2 -6 L -30 4 l 2 10 L 4 6"/>
    <circle class="skin" cx="-32" cy="9" r="6"/>
  </g>
}
