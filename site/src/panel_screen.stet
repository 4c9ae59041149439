// Where the steward seats the judges. For anyone else the query is refused.
import widgets/combobox
import ../../src/contests
import ../../src/panel
import ../../src/people { Person }
import ./accounts
import ./contest_frame { ContestFrame }
import ./judge_list { JudgeList }

view PanelScreen(id: Text) at "/contests/{id}/panel" in ContestFrame {
  live judges = await Server.panel.list(id)
  live contest = await Server.contests.get(id)
  live people = await Server.people.list()

  <hgroup>
    <h2>"Panel"</h2>
    <p>{@judges.size.with_noun("judge", "judges")}</p>
  </hgroup>
  <div class="columns">
    if @judges.is_empty() {
      <p class="empty">"Nobody has been seated yet."</p>
    } else {
      <JudgeList contest={@contest} judges={@judges}/>
    }
    if @contest.stage is not :closed {
      unseated = @people.filter(person => @judges.all(judge => judge.id != person.id))
      <SeatForm contest_id={id} people={unseated}/>
    }
  </div>
}

view SeatForm(contest_id: Text, people: List<Person>) {
  var typed = ""

  // allow(unchecked-edit): this only adds a judge, and replaces nothing.
  <form
    class="card seat-form"
    on.submit={
      await Server.panel.seat(contest_id, form)
      form.reset()
      @typed = ""
    }
  >
    <div class="row">
      <div>
        <combobox.SearchableSelect
          name="judge_id"
          aria-label="Judge"
          placeholder="Search by name or email"
          required
          options={accounts.matching(people, @typed)}
          on.search={@typed = value}
        />
      </div>
      <button class="primary">"Seat this judge"</button>
    </div>
    <p class="muted">
      "You can't judge, and nor can a grower with an oil entered. If someone has no account, "
      <a href="/people">"invite them"</a>
      " first."
    </p>
  </form>
}
