// The people and the oils that the scenes share.
import calls { Edit, Seen }
import test_tabs { BrowserTab, css }
import server/scenarios { TestClient }
import ../share/scale { FlightLimit, Score }
import ./closing
import ./contests { details }
import ./glasses
import ./oils { Entry }
import ./people { invited }
import ./scoring
import ./tasting { Lineup, Serving }
import ./panel

// A contest, and the client of the steward who runs it.
pub data Prize { id: Text, steward: TestClient, steward_id: Text }

pub fn empty_prize() -> Prize {
  (steward, steward_id) = invited("Salma", :steward)
  Prize { id: steward.send(Server.contests.start(details("Harvest Prize"))), steward, steward_id }
}

pub fn entry(name: Str, grower_id: Text? = none) -> Entry {
  Entry { name, grower: "{name}'s grower", grower_id }
}

// Returns the new oil's id.
pub fn Prize.register(self, name: Str, is_repeat: Bool = false, grower_id: Text? = none) -> Text {
  oil_id = @steward.send(Server.oils.register(@id, entry(name, grower_id)))
  if is_repeat { @steward.send(Server.oils.set_repeat(@id, oil_id, true)) }
  oil_id
}

pub fn Prize.listed_oils(self) -> List<oils.Registered> { @steward.send(Server.oils.list(@id)) }

pub data Taster { id: Text, client: TestClient }

pub fn taster(name: Str) -> Taster {
  (client, id) = invited(name)
  Taster { id, client }
}

// Invites someone, and puts them on the panel.
pub fn Prize.seat(self, name: Str) -> Taster {
  judge = taster(name)
  @steward.send(Server.panel.seat(@id, judge.id))
  judge
}

// Each is for Amber's two glasses, and then Baraka, Chams and Dalia. They earn 3, 1 and 2 votes.
pub const ali_card: List<Score> = [13, 14, 15, 15, 12]
pub const bechir_card: List<Score> = [10, 14, 13, 12, 12]
pub const dorra_card: List<Score> = [13, 15, 13, 14, 11]

// An open tasting of those four oils. With a limit, it has flights of three glasses and two.
pub fn four_oils(names: [Str], limit: FlightLimit? = none) -> (Prize, List<Taster>) {
  prize = empty_prize()
  for name in ["Amber", "Baraka", "Chams", "Dalia"] {
    _ = prize.register(name, is_repeat: name == "Amber")
  }

  judges = names.map(name => prize.seat(name))
  if limit is not none { prize.choose_flights(limit) }
  prize.open_tasting()
  (prize, judges)
}

// The first `repeats` of its oils are poured twice.
pub fn prize_with(oils: Int, repeats: Int) -> Prize {
  prize = empty_prize()
  for i in 0..oils { _ = prize.register("Oil {i + 1}", is_repeat: i < repeats) }
  prize
}

// Amber is poured twice, and Baraka and Chams once. Ali and Bechir are the judges.
pub fn ready_prize() -> (Prize, Taster, Taster) {
  prize = empty_prize()
  for name in ["Amber", "Baraka", "Chams"] { _ = prize.register(name, is_repeat: name == "Amber") }
  (ali, bechir) = (prize.seat("Ali"), prize.seat("Bechir"))
  (prize, ali, bechir)
}

// The same, once its tasting has opened.
pub fn open_prize() -> (Prize, Taster, Taster) {
  (prize, ali, bechir) = ready_prize()
  prize.open_tasting()
  (prize, ali, bechir)
}

// The same, once it has closed. Ali's two scores for Amber are 1 apart, which earns three votes,
// and Bechir's are 6 apart, which earns one.
pub fn closed_prize() -> (Prize, Taster, Taster) {
  (prize, ali, bechir) = open_prize()
  prize.hand_in(ali, [14, 13, 17, 12])
  prize.hand_in(bechir, [9, 15, 10, 18])
  prize.close()
  (prize, ali, bechir)
}

pub fn Prize.close(self) { @steward.send(Server.closing.close(@id)) }

pub fn Prize.lineup(self) -> Lineup { @steward.send(Server.tasting.lineup(@id)) }

// The glasses, in the order of their codes.
pub fn Prize.codes(self) -> List<glasses.Code> { @lineup().codes }

// The glasses in each flight. There are no flights in one sitting.
pub fn Prize.flights(self) -> List<List<glasses.Code>> { @lineup().flights?.glasses else [] }

pub fn Prize.choosing(self, limit: FlightLimit?) -> calls.ExportCall<Serving> {
  saved = Serving { limit: @lineup().flights?.limit }
  Server.tasting.choose_flights(@id, Edit.of(saved, Serving { limit }))
}

pub fn Prize.choose_flights(self, limit: FlightLimit?) { _ = @steward.send(@choosing(limit)) }

// Opens it from a screen that shows `seen`.
pub fn Prize.open_as_seen(self, seen: Lineup) {
  @steward.send(Server.tasting.open(@id, Seen.of(seen.codes), Seen.of(seen.flights)))
}

pub fn Prize.open_tasting(self) { @open_as_seen(@lineup()) }

// Scores the glasses that the judge's card shows. `scores` has the whole contest's, oil by oil in
// the order that they were registered, with two for a repeat. With flights, the earlier comes
// first.
pub fn Prize.score(self, judge: Taster, scores: [Score]) {
  (flights, shown) = (@flights(), @card(judge.client).marks)
  codes = @listed_oils().flat_map(oil => {
    oil.codes.sorted_by(code => flights.find_where(flight => flight.has(code)) else 0)
  })

  for i, code in codes {
    if shown.any(mark => mark.code == code) {
      judge.client.send(Server.scoring.score(@id, code, scores[i]))
    }
  }
}

// The same, and then hands them in.
pub fn Prize.hand_in(self, judge: Taster, scores: [Score]) {
  @score(judge, scores)
  judge.client.send(@handing_in(judge.client))
}

pub fn Prize.card(self, judge: TestClient) -> scoring.Scorecard {
  judge.send(Server.scoring.card(@id))
}

// The call that hands in this judge's card, just as it's saved.
pub fn Prize.handing_in(self, judge: TestClient) -> calls.ExportCall<()> {
  shown = @card(judge)
  Server.scoring.hand_in(@id, shown.marks, shown.flight)
}

pub fn Prize.serve(self, flight: Int) { @steward.send(Server.tasting.serve(@id, flight)) }

// Opens one of the contest's screens, as in `prize.open(ali, "/card")`.
pub fn Prize.open(self, person: TestClient, screen: Str = "") -> BrowserTab {
  person.open_tab("/contests/{@id}{screen}")
}

// The cells of a table's column, where the first is 1.
pub fn column(tab: BrowserTab, number: Int) -> List<Text> {
  tab.texts(css("tbody tr > :nth-child({number})"))
}
