// The speech bubble, in which the paver's driver says how the latest press went, and the customer
// says what she thinks of the soup.
import ./paver
import ./play
import ./ride
import ./words

data Callout { title: Text, detail: Text, tone: Literal = "plain" }

table review(stars: Int) -> Callout {
  0    => Callout { title: "Oh no", detail: "There goes lunch", tone: "bad" }
  1    => Callout { title: "Is that all?", detail: "I'll have the bread" }
  2    => Callout { title: "Lovely", detail: "Most of a bowlful", tone: "good" }
  else => Callout { title: "Delicious!", detail: "What a smooth ride", tone: "good" }
}

live callout = if ride.shows_result {
  review(play.stars)
} else if play.ending == :out_of_road {
  Callout { title: "Out of road", detail: "The cart caught up", tone: "bad" }
} else if play.stage == :paused {
  Callout {
    title: "Paused",
    detail: if paver.news == :interrupted { "Pour that one again" } else { "Hold to go on" },
  }
} else {
  @latest_press
}

live latest_press = match paver.news {
  :nothing_yet => Callout { title: "Hold to pour", detail: "Let go at the flag" }
  :overran => Callout { title: "That's plenty", detail: "Let go to finish it" }
  :tapped => Callout { title: "Keep holding", detail: "A tap pours nothing" }
  :interrupted => Callout { title: "Interrupted", detail: "Pour that one again" }
  :new_wheel => Callout { title: "New wheel", detail: "Hold to set off" }
  :cast(hump) => Callout {
    title: hump.verdict().label,
    detail: words.timing(hump),
    tone: if hump.spill() > 0 { "bad" } else { "good" },
  }
}

pub view CalloutPicture(shift: F64) {
  // The key makes it pop again for a hump with the same verdict as the last.
  <g
    class="callout {@callout.tone}"
    key={play.run.humps.size}
    transform="translate({shift.to_fixed(2)} 0)"
  >
    <path d="M 166 -292 h 208 q 16 0 16 16 v 48 q 0 16 -16 16 h -54 l -4 20 l -20 -20 h -130 q -16 0 -16 -16 v -48 q 0 -16 16 -16 Z"/>
    <text class="callout-title" x="270" y="-256">{@callout.title}</text>
    <text x="270" y="-228">{@callout.detail}</text>
  </g>
}

// The same words for a screen reader, which doesn't look inside the picture.
pub view CalloutStatus() {
  <p class="sr-only" role="status">"{@callout.title}: {@callout.detail}"</p>
}
