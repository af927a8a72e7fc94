// How the trip went, and where to go next.
import icons { Icon }
import ./hump_log { HumpLog }
import ./play
import ./progress
import ./rules/score { soup_for_three_stars, soup_for_two_stars, worst_habit }

pub view ResultCard() {
  var shows_log = false
  live next = if play.is_delivered { play.delivery.next() } else { none }

  <section class="result" aria-label="Result">
    <Stars count={play.stars}/>
    <h2>{ending()}</h2>
    <p class="advice">{advice()}</p>
    if play.rush is none and play.is_delivered { <Standing/> }
    <div class="row">
      if @next is some(next) {
        <button class="primary" autofocus on.click={play.start(next)}>"Next: {next.name}"</button>
        <button on.click={play.restart()}>"Try again"</button>
      } else {
        <button class="primary" autofocus on.click={play.restart()}>"Try again"</button>
      }
    </div>
    <button class="link" on.click={@shows_log = true}>"Hump by hump"</button>
  </section>
  if @shows_log { <HumpLog run={play.run} on.close={@shows_log = false}/> }
}

fn ending() -> Text {
  if play.is_delivered { return "{play.run.soup} ml delivered" }
  if play.is_out_of_road { "Out of road" } else { "The bowl is empty" }
}

view Standing() {
  live best = progress.bests.on(play.delivery.id())
  live goal = [soup_for_two_stars, soup_for_three_stars].first_where(needed => needed > @best)

  <p class="muted">
    <span>
      if play.run.soup >= @best { "Your best with this wheel." } else { "Your best is {@best} ml." }
    </span>
    if @goal is some(goal) { " The next star is at {goal} ml." }
  </p>
}

fn advice() -> Text {
  habit = worst_habit(play.run) else return "Not a drop was spilled."
  timing = if habit.is_early { "early" } else { "late" }
  "Letting go {timing} on side {habit.side + 1} cost the most: {habit.loss} ml."
}

pub view Stars(count: Int) {
  <span class="rating" role="img" aria-label="{count} of 3 stars">
    for star in 0..3 {
      <span class.earned={star < count}><Icon name={icons.star}/></span>
    }
  </span>
}
