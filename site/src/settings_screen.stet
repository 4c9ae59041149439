// Where the steward corrects a contest's details, or calls it off.
import calls
import editing { Draft }
import router
import widgets/dialog
import ../../src/contests { Summary }
import ./contest_frame { ContestFrame }
import ./contest_parts { ContestFields }

view SettingsScreen(id: Text) at "/contests/{id}/settings" in ContestFrame {
  live contest = await Server.contests.get(id)

  if @contest.part is :steward and @contest.stage is not :closed {
    <div class="columns">
      <DetailsForm contest={@contest}/>
      <CancelCard contest={@contest}/>
    </div>
  } else {
    <p class="empty">"Only the steward can change a contest, and only before it closes."</p>
  }
}

view DetailsForm(contest: Summary) {
  var draft = Draft.of(contest.details)

  <form
    class="card"
    edits={edit @draft}
    key={contest.id}
    on.submit={
      await Server.contests.correct(contest.id, form)
      router.push("/contests/{contest.id}")
    }
  >
    <h2>"Details"</h2>
    <ContestFields details={edit @draft}/>
    <button class="primary">"Save"</button>
  </form>
}

view CancelCard(contest: Summary) {
  live decision = calls.deciding_on(contest)

  <div class="card stack cancel-card">
    <h2>"Call it off"</h2>
    <p class="muted">
      "This deletes the contest, with its oils and any scores. It can't be undone."
    </p>
    <button
      class="danger"
      on.click={
        question = "Delete {contest.details.name}?"
        if await dialog.confirm(question, accept: "Delete it", is_destructive: true) {
          await Server.contests.cancel(@decision.seen)
          router.push("/")
        }
      }
    >
      "Delete this contest"
    </button>
  </div>
}
