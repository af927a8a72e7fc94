// The ways to hold a pour open: Space, F, J, the pedal, and the picture itself.
import ./play
import ./ride
import ./rules/trip { Grip, Trip }

// Whether Space is down, and was pressed during a trip. If so, letting it go mustn't click a
// button, even one that has appeared since.
var is_space_taken = false

// A key that's let go in another window is never reported.
task forget_space {
  loop {
    await Window.wait_for(["blur", "visibilitychange"])
    @is_space_taken = false
  }
}

// Shift, Caps Lock or Option can change a key's letter during a hold, so a key is known by its
// place. A keyboard on the screen may not give one.
fn grip_of(event: KeyEvent) -> Grip {
  :key(if event.code.is_empty() { event.key.lower_ascii() } else { event.code })
}

pub fn key_down(event: KeyEvent) {
  claim before Trip.press(_, _, time) { identical(time, event.time_stamp) }

  if event.repeat { return event.prevent_default() }
  is_taken = not (event.ctrl or event.alt or event.meta or ride.shows_result)
  if event.key == " " { @is_space_taken = is_taken }
  if not is_taken { return }
  event.prevent_default()
  play.press(grip_of(event), event.time_stamp)
}

pub fn key_up(event: KeyEvent) {
  claim before Trip.release(_, _, time) { identical(time, event.time_stamp) }

  if event.key == " " and @is_space_taken {
    event.prevent_default()
    @is_space_taken = false
  }

  play.release(grip_of(event), event.time_stamp)
}

pub fn pointer_down(event: PointerEvent) {
  claim before Trip.press(_, _, time) { identical(time, event.time_stamp) }

  if event.button == 0 { play.press(:pointer(event.id), event.time_stamp) }
}

pub fn pointer_up(event: PointerEvent) {
  claim before Trip.release(_, _, time) { identical(time, event.time_stamp) }

  play.release(:pointer(event.id), event.time_stamp)
}

// If a mouse has another button down, its main one's release comes as a move. Other moves have no
// button.
fn pointer_move(event: PointerEvent) {
  if event.button == 0 and not event.touch and not event.pen { pointer_up(event) }
}

// Pressing anywhere on this pours. Having a pointermove makes it hear a release outside its edges.
pub view HoldArea(children: view(), ...div) {
  <div
    on.pointerdown={pointer_down(event)}
    on.pointermove={pointer_move(event)}
    on.pointerup={pointer_up(event)}
    on.pointercancel={play.lose_grip(:pointer(event.id), event.time_stamp)}
    on.contextmenu={event.prevent_default()}
    ...
  >
    children()
  </div>
}

// The button has handlers of its own. Inside a HoldArea, that would hear only a copy of its
// release, which is stamped with the time that it was copied. So would a key, if the button lost
// the focus by being disabled between the legs of a rush.
pub view Pedal() {
  <button
    id="pedal"
    class="pedal plain hold-area"
    class.down={play.is_pouring}
    disabled={if play.rush is none { not play.can_pour } else { ride.shows_result }}
    aria-disabled={not play.can_pour}
    on.keydown={if event.key == "Enter" { key_down(event) }}
    on.pointerdown={pointer_down(event)}
    on.pointermove={pointer_move(event)}
    on.pointerup={pointer_up(event)}
    on.pointercancel={play.lose_grip(:pointer(event.id), event.time_stamp)}
    on.contextmenu={event.prevent_default()}
  >
    <strong>"Hold to pour"</strong>
    <small>"here, on the picture, or with Space"</small>
  </button>
}
