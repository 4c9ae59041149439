// Where the steward chooses between one sitting and flights.
import editing { Draft }
import ../../share/scale { highest_flight_limit, lowest_flight_limit }
import ../../src/tasting { Draw, Lineup, Serving }

pub view FlightForm(lineup: Lineup) {
  var draft = Draft.of(Serving { limit: lineup.flights?.limit })

  <form
    class="flight-form"
    edits={edit @draft}
    key={lineup.contest_id}
    on.submit={await Server.tasting.choose_flights(lineup.contest_id, form)}
  >
    <div class="row">
      <label>
        "Serve the glasses in"
        <select value={edit @draft.limit}>
          <option value="">"One sitting"</option>
          for limit in lowest_flight_limit..=highest_flight_limit {
            <option value="{limit}">"Flights of up to {limit}"</option>
          }
        </select>
      </label>
      <button>"Save"</button>
    </div>
    <p class="muted" role="status">{describe(lineup.flights)}</p>
  </form>
}

fn describe(flights: Draw?) -> Text {
  draw = flights else return "It's one sitting, so judges get every glass at once."
  sizes = draw.glasses.map(flight => flight.size)
  [most, .., fewest] = sizes else panic("there are at least two flights")
  if fewest == 0 { return "The flights will be drawn as the oils come in." }
  each_has = if most == fewest {
    most.with_noun("glass", "glasses")
  } else {
    "{fewest} or {most} glasses"
  }

  "There are {sizes.size} flights of {each_has}, with a repeat's two glasses apart."
}
