// The pieces that describe a contest, in the list and at the top of its own screens.
import editing { Draft }
import locale
import ../../src/contests { Details, Summary }
import ../../src/state { Stage }
import ./layout { Field }

pub view StageBadge(stage: Stage) {
  match stage {
    :preparing => <span class="badge warning">"Taking entries"</span>
    :tasting => <span class="badge cobalt">"Tasting"</span>
    :closed => <span class="badge success">"Closed"</span>
  }
}

pub view Byline(contest: Summary) {
  <p class="muted">
    <bdi>{contest.details.press}</bdi>
    " · {locale.date(contest.details.day, :long)} · Steward: "
    <bdi>{contest.steward}</bdi>
  </p>
}

pub view ContestFields(edit details: Draft<Details>) {
  <Field label="Name" value={edit @details.name} placeholder="Harvest Prize" required autofocus/>
  <Field label="Press" value={edit @details.press} placeholder="Where it's held" required/>
  <Field label="Day" type="date" value={edit @details.day} required/>
}
