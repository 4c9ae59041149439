// What the steward has to do next, on a contest's first screen.
import calls
import icons { Icon }
import widgets/dialog
import ../../share/scale { min_judges, min_oils }
import ../../src/tasting { Lineup }

pub view Checklist(lineup: Lineup) {
  live id = lineup.contest_id
  live has_oils = lineup.oils >= min_oils
  live has_repeat = lineup.repeats > 0
  live has_judges = lineup.judges >= min_judges
  live decision = calls.deciding_on(lineup.codes)

  <div class="card stack">
    <h2>"Before the tasting"</h2>
    <ul class="list checklist">
      <Step is_done={@has_oils} to="/contests/{@id}/oils" label="Register at least two oils">
        "{lineup.oils} registered"
      </Step>
      <Step is_done={@has_repeat} to="/contests/{@id}/oils" label="Choose a few to pour twice">
        "{lineup.repeats} chosen"
      </Step>
      <Step is_done={@has_judges} to="/contests/{@id}/panel" label="Seat at least two judges">
        "{lineup.judges} seated"
      </Step>
    </ul>
    <p class="muted">
      "Then label and fill the glasses from the "
      <a href="/contests/{@id}/pouring">"pouring sheet"</a>
      ", out of the judges' sight."
    </p>
    <div>
      <button
        class="primary"
        disabled={not (@has_oils and @has_repeat and @has_judges)}
        on.click={
          question = "Open the tasting with {lineup.codes.size} glasses?"
          detail = "After this, no oil can be added or withdrawn, and the repeats are fixed."
          if await dialog.confirm(question, detail: detail, accept: "Open it") {
            await Server.tasting.open(@id, @decision.seen)
          }
        }
      >
        "Open the tasting"
      </button>
    </div>
  </div>
}

view Step(is_done: Bool, to: Href, label: Str, children: view()) {
  <li class.done={is_done}>
    <Icon name={if is_done { icons.circle_check } else { icons.circle_dashed }}/>
    <div><a href={to}>{label}</a></div>
    <span class="muted">children()</span>
  </li>
}
