// A contest's first screen, which tells each person where things stand and what to do next.
import ../../src/contests
import ../../src/overview
import ../../src/scoring { Scorecard }
import ./contest_frame { ContestFrame }
import ./drawings { Glass, Sprig }
import ./explainer { HowItWorks }
import ./ranking { Results }
import ./run_again { RunAgain }
import ./steward_desk { Checklist, InFlights, OneSitting }

view OverviewScreen(id: Text) at "/contests/{id}" in ContestFrame {
  live contest = await Server.contests.get(id)
  live overview = await Server.overview.get(id)

  match @overview {
    :preparing(lineup) => <Checklist lineup={lineup}/>
    :running(judges) => <OneSitting contest={@contest} judges={judges}/>
    :serving(latest, count, judges) => <InFlights
      contest={@contest}
      judges={judges}
      latest={latest}
      count={count}
    />
    :judging(card) => <JudgeNotice id={id} card={card}/>
    :waiting(own_oils) => <WaitingNotice
      own_oils={own_oils}
      steward={@contest.steward}
      is_tasting={@contest.stage is :tasting}
    />
    :closed(ranking) => {
      if @contest.part is :steward { <RunAgain contest={@contest}/> }
      <Results ranking={ranking}/>
    }
  }
  <HowItWorks/>
}

view JudgeNotice(id: Text, card: Scorecard) {
  live left = card.marks.count(mark => mark.score is none)

  <div class="card notice">
    <Glass label="?"/>
    <div>
      <h2>"You're on the panel"</h2>
      <p>
        if card.marks.is_empty() {
          "The steward is still getting the glasses ready."
        } else if card.flight is some(at) and card.has_handed_in_flight and at.number < at.count {
          "You've handed in flight {at.number} of {at.count}. Rest your palate until the next is served."
        } else if card.has_handed_in_flight {
          "Your card is in. The results will appear here when the steward closes the contest."
        } else if card.flight is some(at) and @left == 0 {
          "You've scored every glass in flight {at.number} of {at.count}. Hand it in when you're happy with it."
        } else if card.flight is some(at) {
          "You have {@left.with_noun("glass", "glasses")} left to score in flight {at.number} of {at.count}."
        } else if @left == 0 {
          "You've scored every glass. Hand in your card when you're happy with it."
        } else {
          "You have {@left.with_noun("glass", "glasses")} left to score."
        }
      </p>
    </div>
    if not card.marks.is_empty() and not card.has_handed_in_flight {
      <a class="button primary" href="/contests/{id}/card">"Go to my scorecard"</a>
    }
  </div>
}

view WaitingNotice(own_oils: List<Text>, steward: Text, is_tasting: Bool) {
  <div class="card notice">
    <Sprig/>
    <div>
      <h2>
        if is_tasting { "The panel is tasting" } else { "Entries are open" }
      </h2>
      if not own_oils.is_empty() {
        <p>"You've entered " <strong><bdi>{own_oils.join(", ")}</bdi></strong> "."</p>
      } else if not is_tasting {
        <p>"To enter an oil, or to join the panel, speak to " <bdi>{steward}</bdi> "."</p>
      }
      <p>"The ranking will appear here when the steward closes the contest."</p>
    </div>
  </div>
}
