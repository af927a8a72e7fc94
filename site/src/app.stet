import widgets/dialog
import widgets/toasts
import widgets/tooltips
import ./callout { CalloutStatus }
import ./controls { Controls, HoldArea, Pedal }
import ./heads_up { HeadsUp }
import ./play
import ./result_card { ResultCard }
import ./ride
import ./rules/trip { Trip }
import ./scene/scene { Scene }
import ./side_list { SideList }
import ./speaker { Speaker, WebAudio }
import ./strip { Strip }
import ./toolbar { Toolbar }
import ./wheel_rack { WheelRack }

with Speaker = WebAudio {}

// Only the player's own presses and releases time a hump. A frame or a timer can't, since a busy
// browser may run those before it reports a release that came earlier.
claim never uses Trip.press except [controls.key_down, controls.pointer_down]
claim never uses Trip.release except [controls.key_up, controls.pointer_up]

// A trip goes on without one of its holds only if the browser has cut that off. The player can give
// a hold up too, but only with the whole trip, by starting again or starting another.
claim never uses Trip.interrupt except [controls.watch_for_leaving, play.lose_grip]
claim never uses Trip.drop_following except [play.lose_grip]

view Page() {
  <Controls class="game light" on.other_key={toolbar.key_down(value)}>
    <header class="bar">
      <h1>"A Road for Square Wheels"</h1>
      <WheelRack/>
      <Toolbar/>
    </header>
    <div
      id="stage"
      class="stage sky-{play.delivery.sky.name}"
      class.decided={play.ending is not none}
    >
      <HoldArea class="hold-area"><Scene/></HoldArea>
      <HeadsUp/>
      <CalloutStatus/>
      if ride.shows_result and play.ending is some(ending) { <ResultCard ending={ending}/> }
    </div>
    <div class="dashboard">
      <Strip/>
      <SideList
        holds={play.run.holds}
        next={if play.can_pour { play.run.next_side() } else { none }}
      />
      <Pedal/>
    </div>
    <dialog.ConfirmDialog/>
    <toasts.ToastList/>
    <tooltips.Tooltips/>
  </Controls>
}
