// What the steward has to do next, on a contest's first screen.
import calls
import icons { Icon }
import widgets/dialog
import ../../share/scale { min_judges, min_oils }
import ../../src/closing
import ../../src/contests { Summary }
import ../../src/panel { Judge }
import ../../src/tasting { Lineup }
import ./flight_form { FlightForm }
import ./judge_list { JudgeList }

pub view Checklist(lineup: Lineup) {
  live id = lineup.contest_id
  live has_oils = lineup.oils >= min_oils
  live has_repeat = lineup.repeats > 0
  live has_judges = lineup.judges >= min_judges
  live decision = calls.deciding_on(lineup.codes)
  live flights_decision = calls.deciding_on(lineup.flights)

  <div class="card stack">
    <h2>"Before the tasting"</h2>
    <ul class="list checklist">
      <Step is_done={@has_oils} to="/contests/{@id}/oils" label="Register at least two oils">
        "{lineup.oils} registered"
      </Step>
      <Step is_done={@has_repeat} to="/contests/{@id}/oils" label="Choose a few to pour twice">
        "{lineup.repeats} chosen"
      </Step>
      <Step
        is_done={@has_judges}
        to="/contests/{@id}/panel"
        label="Seat at least two judges"
        hint="A panel of two gets places and no scores. Seat three or more for scores."
      >
        "{lineup.judges} seated"
      </Step>
    </ul>
    <FlightForm lineup={lineup}/>
    <p class="muted">
      "Then label and fill the glasses from the "
      <a href="/contests/{@id}/pouring">"pouring sheet"</a>
      ", out of the judges' sight."
    </p>
    <div>
      <button
        class="primary"
        disabled={not (@has_oils and @has_repeat and @has_judges)}
        on.click={
          question = "Open the tasting with {lineup.codes.size} glasses?"
          serving = if lineup.flights is some(draw) {
            "They'll come in {draw.glasses.size} flights, and this serves the first. After this, no oil can be added or withdrawn, and the repeats and the flights are fixed."
          } else {
            "They'll come in one sitting. After this, no oil can be added or withdrawn, and the repeats are fixed."
          }
          detail = "{serving} Check that your pouring sheet and labels are the latest."
          if await dialog.confirm(question, detail: detail, accept: "Open it") {
            await Server.tasting.open(@id, @decision.seen, @flights_decision.seen)
          }
        }
      >
        "Open the tasting"
      </button>
    </div>
  </div>
}

view Step(is_done: Bool, to: Href, label: Str, hint: Str = "", children: view()) {
  <li class.done={is_done}>
    <Icon name={if is_done { icons.circle_check } else { icons.circle_dashed }}/>
    <div>
      <a href={to}>{label}</a>
      if not hint.is_empty() { <small>{hint}</small> }
    </div>
    <span class="muted">children()</span>
  </li>
}

// This is for every flight but the last.
pub view FlightProgress(contest: Summary, judges: List<Judge>, latest: Int, count: Int) {
  live handed_in = judges.count(judge => judge.flight == latest and judge.has_handed_in_flight)

  <div class="card stack">
    <hgroup>
      <h2>"Flight {latest} of {count}"</h2>
      <p>"Handed in by {@handed_in} of {judges.size.with_noun("judge", "judges")}"</p>
    </hgroup>
    <JudgeList contest={contest} judges={judges}/>
    <p class="muted">
      if judges.size < min_judges {
        "A flight needs at least two judges, so "
        <a href="/contests/{contest.id}/panel">"seat another"</a>
        "."
      } else if @handed_in < judges.size {
        "You can serve the next flight once every judge has handed in this one. If a judge has to leave, excuse them, and none of their scores will count."
      } else {
        "Every judge has handed in. Serve the next flight once they've rested."
      }
    </p>
    <div>
      <button
        class="primary"
        disabled={judges.size < min_judges or @handed_in < judges.size}
        on.click={await serve(contest.id, latest + 1)}
      >
        "Serve flight {latest + 1}"
      </button>
    </div>
  </div>
}

fn serve(contest_id: Text, flight: Int) {
  detail = "The judges will no longer see or change flight {flight - 1}. It can't be undone."
  if await dialog.confirm("Serve flight {flight}?", detail: detail, accept: "Serve it") {
    await Server.tasting.serve(contest_id, flight)
  }
}

// This is for one sitting, or for the last flight.
pub view TastingProgress(contest: Summary, judges: List<Judge>, flight_count: Int? = none) {
  live cards_in = judges.count(judge => judge.has_handed_in_card)
  live tally = "{@cards_in} of {judges.size.with_noun("card", "cards")} handed in"

  <div class="card stack">
    if flight_count is some(count) {
      <hgroup><h2>"Flight {count} of {count}"</h2><p>{@tally}</p></hgroup>
    } else {
      <h2>{@tally}</h2>
    }
    <JudgeList contest={contest} judges={judges}/>
    <p class="muted">
      if judges.size < min_judges {
        "A result needs at least two judges, so "
        <a href="/contests/{contest.id}/panel">"seat another"</a>
        "."
      } else if @cards_in < judges.size {
        "You can close once every card is in. If a judge has to leave, excuse them, and their scores won't count."
      } else {
        "Every card is in."
      }
    </p>
    <div>
      <button
        class="primary"
        disabled={judges.size < min_judges or @cards_in < judges.size}
        on.click={
          detail = "Everyone will see the ranking and what was in each glass. It can't be undone."
          if await dialog.confirm("Close the contest?", detail: detail, accept: "Close it") {
            await Server.closing.close(contest.id)
          }
        }
      >
        "Close and publish"
      </button>
    </div>
  </div>
}
