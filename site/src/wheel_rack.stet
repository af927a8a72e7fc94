// A button for each delivery, which shows its wheel and the best that the player has done with it.
// The last button is for the lunch rush.
import icons { Icon }
import ./play
import ./progress
import ./rating { Rating }
import ./rules/delivery { deliveries }
import ./rules/score { stars_for }
import ./scene/wheel_picture { outline }
import ./starting { start_todays_rush, start_trip }

pub view WheelRack() {
  <nav class="rack" aria-label="Wheels">
    for delivery in deliveries {
      best = progress.bests.on(delivery.id())
      label = if best > 0 { "{delivery.name}, best {best} ml" } else { "{delivery.name}" }
      <button
        class="plain"
        aria-label={label}
        aria-current={if delivery.name == play.delivery.name { "true" } else { "false" }}
        data-tip={label}
        on.click={start_trip(delivery)}
      >
        <svg class="shape" viewBox="-125 -120 250 220" aria-hidden="true">
          <path d={outline(delivery.wheel)}/>
          <circle r="13"/>
        </svg>
        <Rating stars={stars_for(best)}/>
      </button>
    }
    <button
      class="plain rush"
      aria-current={if play.rush is none { "false" } else { "true" }}
      on.click={start_todays_rush()}
    >
      <Icon name={icons.timer}/>
      "Lunch rush"
    </button>
  </nav>
}
