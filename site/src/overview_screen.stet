// A contest's first screen, which tells each person where things stand and what to do next.
import ../../src/contests
import ../../src/tasting
import ./contest_frame { ContestFrame }
import ./explainer { HowItWorks }
import ./steward_desk { Checklist }

view OverviewScreen(id: Text) at "/contests/{id}" in ContestFrame {
  live contest = await Server.contests.get(id)

  if @contest.part is :steward and @contest.stage is :preparing { <Preparations id={id}/> }
  <HowItWorks/>
}

view Preparations(id: Text) {
  live lineup = Server.tasting.lineup(id)

  if @lineup is some(lineup) { <Checklist lineup={lineup}/> }
}
