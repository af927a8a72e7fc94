// Which presses count: the ways to hold a pour open, which are Space, F, J, the pedal and the
// picture itself, and the presses that a card which appears during play has to ignore. A busy page
// hears of an event late, so all of this goes by the events' own times.
import browser
import ./play
import ./ride
import ./rules/trip { Grip, Trip }

// Whether Space is down, and was pressed during a trip. If so, letting it go mustn't click a
// button, even one that has appeared since.
var is_space_taken = false

// A click comes just after its pointer is lifted. Not every browser says which pointer that was.
var last_lifted: Int? = none

// The page's outermost element, which hears the keys and the end of every hold. The focus is kept
// in here. A key that's pressed while nothing has it comes only as a copy, which is stamped with
// the time that it was copied.
pub view Controls(children: view(), on.other_key: KeyEvent, ...main) {
  <main
    tabindex="-1"
    autofocus
    on.keydown={match event.key {
      " " | "f" | "F" | "j" | "J" => key_down(event)

      // An Enter that was holding the pedal mustn't go on to press the result's first button.
      "Enter" if event.repeat => event.prevent_default()
      else => on.other_key(event)
    }}
    on.keyup={key_up(event)}
    on.pointerup={
      @last_lifted = event.id
      pointer_up(event)
    }
    on.pointercancel={play.lose_grip(:pointer(event.id), event.time_stamp)}
    ...
  >
    children()
  </main>
}

// A key that's let go in another window is never reported.
task watch_for_leaving {
  // A page test can only hide the tab, which sends both events, so it wouldn't miss either one.
  claim before Window.wait_for(events) { events.has("blur") and events.has("visibilitychange") }

  loop {
    await Window.wait_for(["blur", "visibilitychange"])
    @is_space_taken = false
    play.interrupt(window.performance.now())
  }
}

// Shift, Caps Lock or Option can change a key's letter during a hold, so a key is known by its
// place. A keyboard on the screen may not give one.
fn grip_of(event: KeyEvent) -> Grip {
  :key(if event.code.is_empty() { event.key.lower_ascii() } else { event.code })
}

pub fn key_down(event: KeyEvent) {
  claim before Trip.press(_, _, time) { identical(time, event.time_stamp) }

  if event.repeat { return event.prevent_default() }
  is_taken = not (event.ctrl or event.alt or event.meta or ride.shows_result)
  if event.key == " " { @is_space_taken = is_taken }
  if not is_taken { return }
  event.prevent_default()
  play.press(grip_of(event), event.time_stamp)
}

pub fn key_up(event: KeyEvent) {
  claim before Trip.release(_, _, time) { identical(time, event.time_stamp) }

  if event.key == " " and @is_space_taken {
    event.prevent_default()
    @is_space_taken = false
  }

  play.release(grip_of(event), event.time_stamp)
}

pub fn pointer_down(event: PointerEvent) {
  claim before Trip.press(_, _, time) { identical(time, event.time_stamp) }

  if event.button == 0 { play.press(:pointer(event.id), event.time_stamp) }
}

pub fn pointer_up(event: PointerEvent) {
  claim before Trip.release(_, _, time) { identical(time, event.time_stamp) }

  play.release(:pointer(event.id), event.time_stamp)
}

// If a mouse has another button down, its main one's release comes as a move. Other moves have no
// button.
fn pointer_move(event: PointerEvent) {
  if event.button == 0 and not event.touch and not event.pen { pointer_up(event) }
}

// Pressing anywhere on this pours. Having a pointermove makes it keep the pointer, so Controls
// hears the release even from outside the window.
pub view HoldArea(children: view(), ...div) {
  <div
    on.pointerdown={pointer_down(event)}
    on.pointermove={pointer_move(event)}
    on.contextmenu={event.prevent_default()}
    ...
  >
    children()
  </div>
}

// The button hears its own presses. Inside a HoldArea, its release would come only as a copy, which
// is stamped with the time that it was copied. So would a key, if the button lost the focus by
// being disabled between the legs of a rush.
pub view Pedal() {
  <button
    id="pedal"
    class="pedal plain hold-area"
    class.down={play.is_pouring}
    disabled={if play.rush is none { not play.can_pour } else { ride.shows_result }}
    aria-disabled={not play.can_pour}
    on.keydown={if event.key == "Enter" { key_down(event) }}
    on.pointerdown={pointer_down(event)}
    on.pointermove={pointer_move(event)}
    on.contextmenu={event.prevent_default()}
  >
    <strong>"Hold to pour"</strong>
    <small>"here, on the picture, or with Space"</small>
  </button>
}

// A card that appears during play, and takes only presses that began on it. A finger clicks
// whatever it's lifted from, and a busy page may hear of a press only after the card has appeared.
// Such a click is stopped on its way in, so no button in the card has to look out for one.
pub view GuardedCard(children: view(), ...section) {
  var appeared = window.performance.now()
  var pressed_by: Int? = none

  // A click that has no count is a key's or a screen reader's.
  fn stop_unless_meant(click: browser.PointerEvent) {
    is_meant = click.detail == 0 or (@pressed_by is not none and @pressed_by == @last_lifted)
    if not is_meant { click.stop_propagation() }
  }

  <section
    on.pointerdown={@pressed_by = if event.time_stamp < @appeared { none } else { event.id }}
    on.keydown={if event.time_stamp < @appeared { event.prevent_default() }}
    on.mount={element.on_click(click => stop_unless_meant(click), capture: true)}
    ...
  >
    children()
  </section>
}
