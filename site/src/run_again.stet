// Where the steward of a closed contest starts the next one from it.
import editing { Draft }
import icons { Icon }
import router
import widgets/dialog
import widgets/toasts
import ../../src/contests { Details, Summary }
import ../../src/rerun { Started }
import ./contest_parts { ContestFields }

pub view RunAgain(contest: Summary) {
  var is_asking = false

  <div class="row screen-only">
    <button on.click={@is_asking = true}><Icon name={icons.rotate_cw}/>"Run it again"</button>
    <span class="muted">"Start a new contest with these oils and this panel."</span>
  </div>
  if @is_asking {
    <RunAgainDialog contest={contest} on.close={@is_asking = false}/>
  }
}

view RunAgainDialog(contest: Summary, on.close) {
  var draft = Draft<Details>.blank().preset((edit details) => {
    details.name.set(contest.details.name)
    details.press.set(contest.details.press)
  })

  <dialog.Dialog aria-label="Run this contest again" on.close={on.close()}>
    <form
      edits={edit @draft}
      key={contest.id}
      on.submit={
        started = await Server.rerun.start(contest.id, form)
        router.push("/contests/{started.id}")
        tell_what_changed(started)
      }
    >
      <h2>"Run this contest again"</h2>
      <p class="muted">
        "The new contest gets the same oils, panel and number of glasses. Its codes, its repeats and any flights are drawn afresh, since the old ones are no longer secret."
      </p>
      <ContestFields details={edit @draft}/>
      <footer>
        <button type="button" on.click={on.close()}>"Cancel"</button>
        <button class="primary">"Start the contest"</button>
      </footer>
    </form>
  </dialog.Dialog>
}

fn tell_what_changed(started: Started) {
  warn("Left off the panel, with a disabled account", started.disabled_judges)
  warn("Left out, as a match for an oil that's entered", started.matching_oils)
  warn("Entered without the grower's account, which no longer exists", started.unclaimed_oils)
}

// Nothing else records this, so it stays until it's dismissed.
fn warn(what: Str, names: [Text]) {
  if not names.is_empty() {
    toasts.show("{what}: {names.join(", ")}.", kind: :warning, duration: 0s)
  }
}
