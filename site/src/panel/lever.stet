// A yard's lever. It's over the foot of the cliff, where it stays in view as the words scroll.
import ../game
import ./wording

pub view Lever() {
  if game.route.lever() is some(shunt) {
    is_disabled = not game.route.can_shunt()

    // The key makes a new lever at each yard, so that a disabled one is never left with the focus.
    <div class="lever" key={game.route.slopes.size}>
      if is_disabled { <p id="lever-reason">{wording.why_disabled(shunt)}</p> }
      <button
        class="plain"
        disabled={is_disabled}
        aria-pressed={game.shunt is not none}
        aria-describedby={if is_disabled { some("lever-reason") } else { none }}
        aria-keyshortcuts="S"
        data-allow-double-press=""
        on.click={game.act(:work_lever)}
      >
        <svg viewBox="-14 -22 28 26" aria-hidden="true">
          <g class="handle"><path d="M0 0 V-15"/><circle cy="-17" r="4"/></g>
          <path class="base" d="M-9 3 a9 8 0 0 1 18 0 Z"/>
        </svg>
        {if shunt == :couple { "Couple the car" } else { "Leave a car" }}
      </button>
    </div>
  }
}
