// How the trip went, and where to go next.
import ./controls { GuardedCard }
import ./hump_log { HumpLog }
import ./link
import ./play
import ./progress
import ./rating { Rating }
import ./rules/rush { Rush }
import ./rules/score { Ending, soup_for_three_stars, soup_for_two_stars, worst_habit }
import ./starting { start_again, start_trip }

pub view ResultCard(ending: Ending) {
  var shows_log = false
  live next = if ending == :served { play.delivery.next() } else { none }

  <GuardedCard class="result" aria-label="Result">
    <Rating stars={play.stars}/>
    <h2>{headline(ending, play.run.soup)}</h2>
    if play.rush is some(rush) { <RushScore rush={rush}/> }
    <p class="advice">{advice()}</p>
    if play.rush is some(rush) {
      <RushStanding rush={rush}/>
    } else if ending == :served {
      <Standing/>
    }
    <div class="row">
      if @next is some(next) {
        <button class="primary" autofocus on.click={start_trip(next)}>"Next: {next.name}"</button>
      }
      <button class.primary={@next is none} autofocus={@next is none} on.click={start_again()}>
        "Try again"
      </button>
      if play.rush is some(rush) {
        <button on.click={link.copy_rush(rush.date)}>"Copy link"</button>
      }
    </div>
    <button class="link" on.click={@shows_log = true}>"Hump by hump"</button>
  </GuardedCard>
  if @shows_log {
    <HumpLog legs={play.legs} shows_leg={play.rush is not none} on.close={@shows_log = false}/>
  }
}

table headline(ending: Ending, soup: Int) -> Text {
  :served      | _ => "{soup} ml delivered"
  :empty_bowl  | _ => "The bowl is empty"
  :out_of_road | _ => "Out of road"
}

view Standing() {
  live best = progress.bests.on(play.delivery.id())
  live goal = [soup_for_two_stars, soup_for_three_stars].first_where(needed => needed > @best)

  <p class="muted">
    <span>
      if play.run.soup >= @best { "Your best with this wheel." } else { "Your best is {@best} ml." }
    </span>
    if @goal is some(goal) { " The next star is at {goal} ml." }
  </p>
}

view RushScore(rush: Rush) {
  <p class="rush-score">
    <span>"Lunch rush of {rush.date}"</span>
    " "
    <strong>"{rush.ridden()} of {rush.length()} humps, {play.run.soup} ml left"</strong>
  </p>
}

view RushStanding(rush: Rush) {
  if progress.rush_bests.on("{rush.date}") is some(best) {
    <p class="muted rush-best">
      "Best for this date: {best.humps.with_noun("hump", "humps")} and {best.soup} ml."
    </p>
  }
}

fn advice() -> Text {
  habit = worst_habit(play.legs) else return "Not a drop was spilled."
  timing = if habit.is_early { "early" } else { "late" }
  leg = if play.rush is none { "" } else { " of leg {habit.leg + 1}" }
  "Letting go {timing} on side {habit.side + 1}{leg} cost the most: {habit.loss} ml."
}
