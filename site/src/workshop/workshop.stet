// Where the player makes a wheel of their own, to pave a road for.
import storage
import widgets/dialog
import ./board { Board }
import ../link
import ./preview { Preview }
import ../rules/delivery { homemade }
import ../rules/design { code_of, from_code, regular }
import ../rules/wheel { Wheel, fewest_corners, most_corners }
import ../side_list { SideList }
import ../starting { start_trip }

live saved_code = storage.slot("square-wheels.draft", "")
live draft = from_code(@saved_code.value) else regular(5)

fn keep(wheel: Wheel) { @saved_code.set(code_of(wheel)) }

// The draft is the only copy of a wheel that the player has shaped.
action start_from(sides: Int) {
  skip if running

  if @draft.corners != regular(@draft.corners.size).corners {
    is_sure = await dialog.confirm(
      "Start again from {sides} sides?",
      detail: "The wheel that you shaped will be lost.",
      accept: "Discard my wheel",
      decline: "Keep it",
      is_destructive: true,
    )
    if not is_sure { return }
  }

  keep(regular(sides))
}

pub view Workshop(on.close) {
  <dialog.Dialog class="workshop" aria-label="Wheel workshop" on.close={on.close()}>
    <h2>"Wheel workshop"</h2>
    <div class="bench">
      <Board key={@draft.corners.size} wheel={@draft} on.reshape={keep(value)}/>
      <div class="stack">
        <div class="row" role="group" aria-label="Start again from a regular shape">
          "Start from"
          <div class="segmented">
            for sides in fewest_corners..=most_corners {
              <button
                aria-label="{sides} sides"
                aria-pressed={sides == @draft.corners.size}
                on.click={start_from(sides)}
              >
                "{sides}"
              </button>
            }
          </div>
          "sides"
        </div>
        <Preview wheel={@draft}/>
        <SideList holds={@draft.holds}/>
      </div>
    </div>
    <footer>
      <button class="ghost" on.click={on.close()}>"Close"</button>
      <button on.click={link.copy_wheel(@draft)}>"Copy link"</button>
      <button
        class="primary"
        autofocus
        on.click={
          on.close()
          start_trip(homemade(@draft))
        }
      >
        "Pave its road"
      </button>
    </footer>
  </dialog.Dialog>
}
