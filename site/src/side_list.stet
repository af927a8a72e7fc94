import ./rules/hump { Hold }
import ./words

// A wheel's sides in the order that they meet the road, with the hold that each one needs.
pub view SideList(holds: [Hold], next: Size? = none) {
  <ol class="sides" aria-label="The hold that each side needs">
    for side, hold in holds key side {
      <li class="side-{side + 1}" aria-current={if side == next { "step" } else { "false" }}>
        <small>"Side {side + 1}"</small>
        " "
        <strong>{words.seconds(hold)}</strong>
      </li>
    }
  </ol>
}
