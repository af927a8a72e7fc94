// What's written over the picture: which delivery this is, and how much soup is left.
import ./play
import ./rules/run { full_bowl }

pub view HeadsUp() {
  <div class="heads-up">
    <hgroup>
      <h2>{play.delivery.name}</h2>
      if play.run.can_cast() and not play.delivery.is_chalked(play.run) {
        <p><strong>"No chalk for this one. Go by the beat."</strong></p>
      } else {
        <p>{play.delivery.hint}</p>
      }
    </hgroup>
    <div class="gauge">
      <p><strong>"{play.run.soup} ml"</strong> " " <span>"of {play.delivery.soup.label}"</span></p>
      <div class="gauge-track" aria-hidden="true">
        <div
          style.width="{F64(play.run.soup) * 100.0 / F64(full_bowl)}%"
          style.background-color={play.delivery.soup.color}
        ></div>
      </div>
    </div>
  </div>
}
