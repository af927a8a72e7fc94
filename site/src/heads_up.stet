// What's written over the picture: which delivery this is, how much soup is left, and how a rush
// stands.
import ./play
import ./rules/lead { full_lead }
import ./rules/run { full_bowl }
import ./rules/rush { Rush, leg_count }

const no_chalk = "No chalk for this one. Go by the beat."

live is_unchalked = play.can_pour and not play.delivery.is_chalked(play.run)

pub view HeadsUp() {
  <div class="heads-up">
    <hgroup>
      <h2>{play.delivery.name}</h2>
      if play.rush is some(rush) {
        <small class="date">"{rush.date}"</small>
        <RushHint rush={rush}/>
      } else if @is_unchalked {
        <p><strong>{no_chalk}</strong></p>
      } else {
        <p>{play.delivery.hint}</p>
      }
    </hgroup>
    if play.lead is some(lead) and play.ending is none | some(:out_of_road) {
      <Lead milliseconds={lead}/>
    }
    <div class="gauge">
      <p><strong>"{play.run.soup} ml"</strong> " " <span>"of {play.delivery.soup.label}"</span></p>
      <div class="gauge-track" aria-hidden="true">
        <div
          style.width="{F64(play.run.soup) * 100.0 / F64(full_bowl)}%"
          style.background-color={play.delivery.soup.color}
        ></div>
      </div>
    </div>
  </div>
}

const wheel_names: List<Text> = [
  "the Square", "the Triangle", "three sides", "four sides", "five sides", "six sides",
]

view RushHint(rush: Rush) {
  <p>
    <strong class="progress">
      <span>"Leg {rush.leg() + 1} of {leg_count}"</span>
      ", {wheel_names[rush.leg()]} · "
      <span>"{rush.ridden()} of {rush.length()} humps"</span>
    </strong>
    <span class="rush-hint">
      match play.stage {
        :waiting => "{play.delivery.hint}"
        :racing => if @is_unchalked { "{no_chalk}" } else { "Stay ahead of the cart." }
        :paused => "Paused until your next press."
        :between_legs => "On to the next wheel…"
        else => {}
      }
    </span>
  </p>
}

view Lead(milliseconds: Int) {
  tenths = (milliseconds + 50) / 100

  <div class="lead" class.low={milliseconds < 1000} role="timer" aria-label="Lead">
    <p><strong>"{tenths / 10}.{tenths % 10} s"</strong> " " <span>"of lead"</span></p>
    <svg class="gauge-track" aria-hidden="true">
      <rect width="{(F64(milliseconds) * 100.0 / F64(full_lead)).to_fixed(1)}%" height="100%"/>
    </svg>
  </div>
}
