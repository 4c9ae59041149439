// A contest's first screen.
import ./contest_frame { ContestFrame }
import ./explainer { HowItWorks }

view OverviewScreen(id: Text) at "/contests/{id}" in ContestFrame {
  <HowItWorks/>
}
