// The panel as the steward sees it. They're shown how far each judge has got, and never a score.
import avatar { Avatar }
import widgets/dialog
import ../../src/contests { Summary }
import ../../src/panel { Judge }

pub view JudgeList(contest: Summary, judges: List<Judge>) {
  <ul class="list judges">
    for judge in judges {
      <li>
        <Avatar name={judge.name}/>
        <div>
          <bdi>{judge.name}</bdi>
          if judge.flight is some(flight) {
            <small>
              "Flight {flight}"
              if judge.has_handed_in_flight { ", {judge.scored} of {judge.glasses}" }
            </small>
          }
        </div>
        if judge.has_handed_in_flight {
          <span class="progress status success">"Handed in"</span>
        } else if contest.stage is :tasting {
          <progress
            class="wide-only"
            value={judge.scored}
            max={judge.glasses}
            aria-hidden="true"
          ></progress>
          <span class="progress muted">"{judge.scored} of {judge.glasses}"</span>
        }
        if not judge.has_handed_in {
          <button
            class="ghost"
            aria-label="Excuse {judge.name}"
            on.click={await excuse(contest.id, judge)}
          >
            "Excuse"
          </button>
        }
      </li>
    }
  </ul>
}

fn excuse(contest_id: Text, judge: Judge) {
  if judge.scored > 0 or (judge.flight is some(flight) and flight > 1) {
    detail = "Their scores won't count, unless you seat them again before closing."
    if not await dialog.confirm("Excuse {judge.name}?", detail: detail, accept: "Excuse them") {
      return
    }
  }

  await Server.panel.excuse(contest_id, judge.id)
}
