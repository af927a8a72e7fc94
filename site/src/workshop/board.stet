// The drawing board, on which a wheel's corners are dragged about. The axle is fixed in its middle.
import ../rules/design { Handle, Moved, handle_at, move, place_of }
import ../rules/point { Point }
import ../rules/wheel { Wheel, largest_radius }
import ../scene/wheel_picture { WheelPicture, outline }

const half_size = 150.0

const key_step = 4.0

// The offset from the pointer to the handle keeps the handle from jumping when it's picked up.
data Drag { pointer: Int, handle: Handle, offset: Point }

pub view Board(wheel: Wheel, on.reshape: Wheel) {
  var drag: Drag? = none
  var last_move: Moved? = none

  // A complaint goes once the wheel that it was about has been replaced.
  live fault = if @last_move is some(moved) and moved.wheel.corners == wheel.corners {
    moved.fault
  } else {
    none
  }

  fn take_to(handle: Handle, target: Point) {
    moved = move(wheel, handle, target)
    @last_move = moved
    on.reshape(moved.wheel)
  }

  fn pick_up(event: PointerEvent) {
    if event.button != 0 or @drag is not none { return }
    point = point_under(event)
    handle = handle_at(wheel, point) else return
    @drag = Drag { pointer: event.id, handle, offset: place_of(wheel, handle) - point }
  }

  fn follow(event: PointerEvent) {
    if @drag is some(drag) and drag.pointer == event.id {
      take_to(drag.handle, point_under(event) + drag.offset)
    }
  }

  fn put_down(event: PointerEvent) {
    if @drag?.pointer == event.id { @drag = none }
  }

  fn nudge(handle: Handle, event: KeyEvent) {
    direction = arrow(event.key) else return
    event.prevent_default()
    take_to(
      handle,
      place_of(wheel, handle) + direction * (if event.shift { 1.0 } else { key_step }),
    )
  }

  <div class="board">
    <svg
      viewBox="{-half_size} {-half_size} {2.0 * half_size} {2.0 * half_size}"
      role="group"
      aria-label="Your wheel. The arrow keys move the part that has the focus."
      on.pointerdown={pick_up(event)}
      on.pointermove={follow(event)}
      on.pointerup={put_down(event)}
      on.pointercancel={put_down(event)}
      // A finger scrolls unless it has taken hold. No touch-action could follow a corner's reach.
      on.touchmove={if @drag is not none { event.prevent_default() }}
    >
      <circle class="ring" r={largest_radius}/>
      <WheelPicture wheel={wheel}/>
      <path
        class="whole"
        d={outline(wheel)}
        tabindex="0"
        role="button"
        aria-label="Whole wheel"
        on.keydown={nudge(:body, event)}
      />
      <circle class="hub" r="7"/>
      for i, corner in wheel.corners key i {
        <circle
          class="corner"
          cx={corner.x}
          cy={-corner.y}
          r="9"
          tabindex="0"
          role="button"
          aria-label="Corner {i + 1}"
          on.keydown={nudge(:corner(i), event)}
        />
      }
    </svg>
    <p role="status" class.danger={@fault is not none}>
      {@fault?.advice else "Drag a corner, or slide the wheel off its axle."}
    </p>
    <p class="key-hint muted">"Arrow keys move it. Hold Shift for small steps."</p>
  </div>
}

fn point_under(event: PointerEvent) -> Point {
  scale = 2.0 * half_size / event.width
  Point { x: event.x * scale - half_size, y: half_size - event.y * scale }
}

table arrow(key: Str) -> Point? {
  "ArrowLeft"  => Point { x: -1.0, y: 0.0 }
  "ArrowRight" => Point { x: 1.0, y: 0.0 }
  "ArrowUp"    => Point { x: 0.0, y: 1.0 }
  "ArrowDown"  => Point { x: 0.0, y: -1.0 }
  else         => none
}
