// The panel as the steward sees it. They're shown how far each judge has got, and never a score.
import avatar { Avatar }
import widgets/dialog
import ../../src/contests { Summary }
import ../../src/panel { Judge }
import ../../src/people { Person }
import ./accounts { Account }

pub view JudgeList(contest: Summary, judges: List<Judge>) {
  // Addresses come only from this query, which is refused below a steward's rank.
  live people = Server.people.list()

  <ul class="list judges">
    for judge in judges {
      person = @people?.first_where(it => it.id == judge.id) else continue
      <li>
        <Avatar name={judge.name}/>
        <div>
          <Account person={person}/>
          if judge.flight is some(flight) {
            <small>
              "Flight {flight}"
              if judge.has_handed_in_flight { ", {judge.scored} of {judge.glasses}" }
            </small>
          }
        </div>
        if judge.has_handed_in_flight {
          <span class="progress status success">"Handed in"</span>
        } else if contest.stage is :tasting {
          <progress
            class="wide-only"
            value={judge.scored}
            max={judge.glasses}
            aria-hidden="true"
          ></progress>
          <span class="progress muted">"{judge.scored} of {judge.glasses}"</span>
        }
        if not judge.has_handed_in_card {
          <ExcuseButton contest_id={contest.id} judge={judge} person={person}/>
        }
      </li>
    }
  </ul>
}

// This doesn't use dialog.confirm, where a long name could push the address out of sight.
view ExcuseButton(contest_id: Text, judge: Judge, person: Person) {
  live has_begun = judge.scored > 0 or (judge.flight is some(flight) and flight > 1)
  var is_asking = false

  <button
    class="ghost"
    aria-label="Excuse {person.email}"
    on.click={
      if @has_begun { @is_asking = true } else { await Server.panel.excuse(contest_id, judge.id) }
    }
  >
    "Excuse"
  </button>
  if @is_asking {
    <dialog.AlertDialog aria-label="Excuse {person.email}?" on.close={@is_asking = false}>
      <form on.submit={await Server.panel.excuse(contest_id, judge.id)}>
        <h2>"Excuse this judge?"</h2>
        <Account person={person}/>
        <p class="muted">"Their scores won't count, unless you seat them again before closing."</p>
        <footer>
          <button type="button" on.click={@is_asking = false}>"Cancel"</button>
          <button class="primary">"Excuse them"</button>
        </footer>
      </form>
    </dialog.AlertDialog>
  }
}
