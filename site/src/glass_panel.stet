// What a judge fills in for one glass.
import ../../share/scale { Score, top_score }
import ../../src/scoring { Mark }

// The keypad has a row for each third of the scale.
table Band | label: Str | lowest: Score | highest: Score {
  fine     | "Fine"     | 14            | 20
  ordinary | "Ordinary" | 7             | 13
  faulty   | "Faulty"   | 0             | 6
}

pub view GlassPanel(contest_id: Text, mark: Mark, is_locked: Bool) {
  <div class="row">
    <h2>"Glass {mark.code}"</h2>
    <p class="end given-score">
      <strong>
        if mark.score is some(score) { "{score}" } else { "–" }
      </strong>
      " / {top_score}"
    </p>
  </div>
  for band in Band.all {
    <div class="keypad" role="group" aria-label={band.label}>
      <small class="muted">{band.label}</small>
      for score in band.lowest..=band.highest {
        <button
          aria-label="Score {score}"
          aria-pressed={mark.score == score}
          disabled={is_locked}
          on.click={Server.scoring.score(contest_id, mark.code, score)}
        >
          "{score}"
        </button>
      }
    </div>
  }
}
