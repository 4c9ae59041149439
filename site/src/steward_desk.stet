// What the steward has to do next, on a contest's first screen.
import calls
import icons { Icon }
import widgets/dialog
import ../../share/scale { min_judges, min_oils }
import ../../src/closing
import ../../src/contests { Summary }
import ../../src/panel { Judge }
import ../../src/tasting { Lineup }
import ./flight_form { FlightForm }
import ./judge_list { JudgeList }

// ## Before the tasting

pub view Checklist(lineup: Lineup) {
  live id = lineup.contest_id
  live has_oils = lineup.oils >= min_oils
  live has_repeat = lineup.repeats > 0
  live has_judges = lineup.judges >= min_judges
  live decision = calls.deciding_on(lineup.codes)
  live flights_decision = calls.deciding_on(lineup.flights)

  <div class="card stack">
    <h2>"Before the tasting"</h2>
    <ul class="list checklist">
      <Step is_done={@has_oils} to="/contests/{@id}/oils" label="Register at least two oils">
        "{lineup.oils} registered"
      </Step>
      <Step is_done={@has_repeat} to="/contests/{@id}/oils" label="Choose a few to pour twice">
        "{lineup.repeats} chosen"
      </Step>
      <Step
        is_done={@has_judges}
        to="/contests/{@id}/panel"
        label="Seat at least two judges"
        hint="A panel of two gets places and no scores. Seat three or more for scores."
      >
        "{lineup.judges} seated"
      </Step>
    </ul>
    <FlightForm lineup={lineup}/>
    <p class="muted">
      "Then label and fill the glasses from the "
      <a href="/contests/{@id}/pouring">"pouring sheet"</a>
      ", out of the judges' sight."
    </p>
    <div>
      <button
        class="primary"
        disabled={not (@has_oils and @has_repeat and @has_judges)}
        on.click={
          question = "Open the tasting with {lineup.codes.size} glasses?"
          serving = if lineup.flights is some(draw) {
            "They'll come in {draw.glasses.size} flights, and this serves the first. After this, no oil can be added or withdrawn, and the repeats and the flights are fixed."
          } else {
            "They'll come in one sitting. After this, no oil can be added or withdrawn, and the repeats are fixed."
          }
          detail = "{serving} Check that your pouring sheet and labels are the latest."
          if await dialog.confirm(question, detail: detail, accept: "Open it") {
            await Server.tasting.open(@id, @decision.seen, @flights_decision.seen)
          }
        }
      >
        "Open the tasting"
      </button>
    </div>
  </div>
}

view Step(is_done: Bool, to: Href, label: Str, hint: Str = "", children: view()) {
  <li class.done={is_done}>
    <Icon name={if is_done { icons.circle_check } else { icons.circle_dashed }}/>
    <div>
      <a href={to}>{label}</a>
      if not hint.is_empty() { <small>{hint}</small> }
    </div>
    <span class="muted">children()</span>
  </li>
}

// ## During the tasting

pub view OneSitting(contest: Summary, judges: List<Judge>) {
  <div class="card stack">
    <h2>{card_tally(judges)}</h2>
    <AwaitingCards contest={contest} judges={judges}/>
  </div>
}

// Handing in the last flight hands in the card, so from then on the steward waits for cards.
pub view InFlights(contest: Summary, judges: List<Judge>, latest: Int, count: Int) {
  <div class="card stack">
    <hgroup>
      <h2>"Flight {latest} of {count}"</h2>
      <p>
        {if latest < count { flight_tally(judges, latest) } else { card_tally(judges) }}
      </p>
    </hgroup>
    if latest < count {
      <AwaitingFlight contest={contest} judges={judges} flight={latest}/>
    } else {
      <AwaitingCards contest={contest} judges={judges}/>
    }
  </div>
}

fn flights_in(judges: [Judge], flight: Int) -> Int {
  judges.count(judge => judge.flight == flight and judge.has_handed_in_flight)
}

fn flight_tally(judges: [Judge], flight: Int) -> Text {
  "Handed in by {flights_in(judges, flight)} of {judges.size.with_noun("judge", "judges")}"
}

view AwaitingFlight(contest: Summary, judges: List<Judge>, flight: Int) {
  <NextStep
    contest={contest}
    judges={judges}
    is_all_in={flights_in(judges, flight) == judges.size}
    if_too_few="A flight needs at least two judges"
    if_waiting="You can serve the next flight once every judge has handed in this one. If a judge has to leave, excuse them, and none of their scores will count."
    if_ready="Every judge has handed in. Serve the next flight once they've rested."
    label="Serve flight {flight + 1}"
    on.press={await serve(contest.id, flight + 1)}
  />
}

fn serve(contest_id: Text, flight: Int) {
  detail = "The judges will no longer see or change flight {flight - 1}. It can't be undone."
  if await dialog.confirm("Serve flight {flight}?", detail: detail, accept: "Serve it") {
    await Server.tasting.serve(contest_id, flight)
  }
}

fn cards_in(judges: [Judge]) -> Int { judges.count(judge => judge.has_handed_in_card) }

fn card_tally(judges: [Judge]) -> Text {
  "{cards_in(judges)} of {judges.size.with_noun("card", "cards")} handed in"
}

view AwaitingCards(contest: Summary, judges: List<Judge>) {
  <NextStep
    contest={contest}
    judges={judges}
    is_all_in={cards_in(judges) == judges.size}
    if_too_few="A result needs at least two judges"
    if_waiting="You can close once every card is in. If a judge has to leave, excuse them, and their scores won't count."
    if_ready="Every card is in."
    label="Close and publish"
    on.press={await close(contest.id)}
  />
}

fn close(contest_id: Text) {
  detail = "Everyone will see the ranking and what was in each glass. It can't be undone."
  if await dialog.confirm("Close the contest?", detail: detail, accept: "Close it") {
    await Server.closing.close(contest_id)
  }
}

// The panel, and the button that the steward can press once enough judges have all handed in.
view NextStep(
  contest: Summary,
  judges: List<Judge>,
  is_all_in: Bool,
  if_too_few: Str,
  if_waiting: Str,
  if_ready: Str,
  label: Text,
  on.press,
) {
  live has_too_few = judges.size < min_judges

  <JudgeList contest={contest} judges={judges}/>
  <p class="muted">
    if @has_too_few {
      "{if_too_few}, so "
      <a href="/contests/{contest.id}/panel">"seat another"</a>
      "."
    } else if is_all_in {
      {if_ready}
    } else {
      {if_waiting}
    }
  </p>
  <div>
    <button class="primary" disabled={@has_too_few or not is_all_in} on.click={await on.press()}>
      {label}
    </button>
  </div>
}
