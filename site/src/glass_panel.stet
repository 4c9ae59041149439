// What a judge fills in for one glass.
import ../../share/flavors { Flavor }
import ../../share/scale { Score, top_score }
import ../../src/scoring { Mark }

// The keypad has a row for each third of the scale.
table Band | label: Str | lowest: Score | highest: Score {
  fine     | "Fine"     | 14            | 20
  ordinary | "Ordinary" | 7             | 13
  faulty   | "Faulty"   | 0             | 6
}

pub view GlassPanel(contest_id: Text, mark: Mark, is_locked: Bool) {
  <div class="row">
    <h2>"Glass {mark.code}"</h2>
    <p class="end given-score">
      <strong>
        if mark.score is some(score) { "{score}" } else { "–" }
      </strong>
      " / {top_score}"
    </p>
  </div>
  for band in Band.all {
    <div class="keypad" role="group" aria-label={band.label}>
      <small class="muted">{band.label}</small>
      for score in band.lowest..=band.highest {
        <button
          aria-label="Score {score}"
          aria-pressed={mark.score == score}
          disabled={is_locked}
          on.click={Server.scoring.score(contest_id, mark.code, score)}
        >
          "{score}"
        </button>
      }
    </div>
  }
  <div class="flavors" role="group" aria-label="What you noticed">
    <small class="muted">
      "Anything you noticed, for the grower. It doesn't affect the score."
    </small>
    for flavor in Flavor.all {
      <FlavorButton contest_id={contest_id} mark={mark} flavor={flavor} is_locked={is_locked}/>
    }
  </div>
}

view FlavorButton(contest_id: Text, mark: Mark, flavor: Flavor, is_locked: Bool) {
  live is_noticed = mark.flavors.has(flavor)

  <button
    class.fault={flavor.is_fault}
    aria-pressed={@is_noticed}
    disabled={is_locked}
    on.click={Server.scoring.note(contest_id, mark.code, flavor, not @is_noticed)}
  >
    {flavor.label}
  </button>
}
