// The buttons at the end of the top bar, and their keys.
import icons { Icon }
import widgets/dialog
import widgets/shortcuts
import ./play
import ./rules/hump { forgiven_error }
import ./rules/rush { breather, leg_count }
import ./rules/score { soup_for_three_stars, soup_for_two_stars }
import ./sound
import ./starting { start_again }
import ./workshop/workshop { Workshop }

type Command = restart | toggle_sound | show(Sheet)
type Sheet = help | workshop

live commands = [
  shortcuts.Command { id: Command.restart, label: "Start this delivery again", keys: "r" },
  shortcuts.Command { id: Command.toggle_sound, label: "Turn the sound on or off", keys: "m" },
  shortcuts.Command { id: Command.show(:workshop), label: "Open the workshop", keys: "w" },
  shortcuts.Command { id: Command.show(:help), label: "How to play", keys: "?" },
]

var listener = shortcuts.Listener()
var shown: Sheet? = none

pub fn key_down(event: KeyEvent) {
  command = @listener.press(event, @commands) else return

  // A key that was pressed during a hold may still be down when that ends.
  if not (event.repeat and command is :show(_)) { run(command, event.time_stamp) }
}

fn run(command: Command, time: F64) {
  match command {
    :restart => start_again()
    :toggle_sound => sound.toggle()
    :show(sheet) => if play.pause(time) { @shown = sheet }
  }
}

pub view Toolbar() {
  <div class="tools">
    <button class="ghost" aria-label="Workshop" on.click={run(:show(:workshop), event.time_stamp)}>
      <Icon name={icons.hammer}/>
      <span class="wide-only">"Workshop"</span>
    </button>
    <Tool label="Start again" on.click={run(:restart, event.time_stamp)}>
      <Icon name={icons.rotate_ccw}/>
    </Tool>
    <Tool
      label={if sound.is_on { "Mute" } else { "Unmute" }}
      on.click={run(:toggle_sound, event.time_stamp)}
    >
      <Icon name={if sound.is_on { icons.volume_2 } else { icons.volume_x }}/>
    </Tool>
    <Tool label="How to play" on.click={run(:show(:help), event.time_stamp)}>
      <Icon name={icons.circle_question_mark}/>
    </Tool>
  </div>
  if @shown == :help { <Help on.close={@shown = none}/> }
  if @shown == :workshop { <Workshop on.close={@shown = none}/> }
}

view Tool(label: Str, children: view(), ...button) {
  <button class="ghost icon" aria-label={label} data-tip={label} ...>children()</button>
}

view Help(on.close) {
  <dialog.Dialog class="help" aria-label="How to play" on.close={on.close()}>
    <h2>"How to play"</h2>
    <p>
      "Any wheel rolls smoothly on the right road. You drive the paver: "
      <strong>"hold to pour a hump, and let go to finish it."</strong>
      " Use Space, F, J, the yellow pedal, or the picture itself. The cart waits for you between humps, except in the lunch rush."
    </p>
    <ul>
      <li>"Each hump is for the wheel's next side, which has the same color and number."</li>
      <li>
        "Two thumbs can take turns, on F and J or on the screen. A press during a pour starts the"
        " following hump's hold, so you needn't let go first."
      </li>
      <li>"A side's hold depends on its length, and on where it sits by the axle."</li>
      <li>"Every error jolts the cart. One of more than {forgiven_error} ms spills soup."</li>
      <li>
        "On later roads the chalk outline runs out, and comes back only for a side that just spilled."
        " The paver's hum climbs as you hold, so you can go by ear."
      </li>
      <li>
        "Any soup delivered earns a star. {soup_for_two_stars} ml earns two, and"
        " {soup_for_three_stars} ml earns three."
      </li>
    </ul>
    <h3>"The lunch rush"</h3>
    <p>
      "One bowl has to last six legs, on six wheels. The last four are new each day, and the same for"
      " everyone, so copy the link from your result and compare."
    </p>
    <ul>
      <li>
        "The lead is how long the cart can roll before it runs out of road. It starts at 3 s with each"
        " leg's first press, and runs down whether you're pouring or not."
      </li>
      <li>
        "Each hump adds its side's hold and a breather, up to 3 s. The breather is {breather(0)} ms on"
        " the first leg, and shrinks to {breather(leg_count - 1)} ms on the last."
      </li>
      <li>
        "The rush ends if the lead or the soup runs out. A day's best is most humps, then most soup."
      </li>
      <li>"Opening a dialog or leaving the tab pauses it until your next press."</li>
    </ul>
    <shortcuts.Sheet commands={@commands}/>
    <footer><button class="primary" autofocus on.click={on.close()}>"Close"</button></footer>
  </dialog.Dialog>
}
