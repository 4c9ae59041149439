// The rules of the count, in the words that everyone is shown.
import icons { Icon }
import ../../share/scale { gap_for_three_votes, gap_for_two_votes, top_score }

pub view HowItWorks() {
  <section class="explainer">
    <h2>"How the prize is decided"</h2>
    <div class="columns">
      <div>
        <h3><Icon name={icons.eye_off}/>"Tasted blind"</h3>
        <p>
          "Each judge scores every coded glass out of {top_score}. Only the steward knows what's in them, and the steward can't judge."
        </p>
      </div>
      <div>
        <h3><Icon name={icons.repeat}/>"A few come twice"</h3>
        <p>
          "Some oils are secretly poured into two glasses. Such an oil counts once, at the average of its two scores."
        </p>
      </div>
      <div>
        <h3><Icon name={icons.scale}/>"Steady judges weigh more"</h3>
        <p>
          "A judge whose repeats are within {gap_for_three_votes} point on average gets three votes. Within {gap_for_two_votes} points earns two, and anyone else has one."
        </p>
      </div>
    </div>
  </section>
}
