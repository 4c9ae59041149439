// The panel as the steward sees it. They're shown how far each judge has got, and never a score.
import avatar { Avatar }
import ../../src/contests { Summary }
import ../../src/panel { Judge }

pub view JudgeList(contest: Summary, judges: List<Judge>) {
  <ul class="list judges">
    for judge in judges {
      <li>
        <Avatar name={judge.name}/>
        <div><bdi>{judge.name}</bdi></div>
        if judge.has_handed_in {
          <span class="progress status success">"Handed in"</span>
        } else {
          if contest.stage is :tasting {
            <progress
              class="wide-only"
              value={judge.scored}
              max={judge.glasses}
              aria-hidden="true"
            ></progress>
            <span class="progress muted">"{judge.scored} of {judge.glasses}"</span>
          }
          <button
            class="ghost"
            aria-label="Excuse {judge.name}"
            on.click={await Server.panel.excuse(contest.id, judge.id)}
          >
            "Excuse"
          </button>
        }
      </li>
    }
  </ul>
}
