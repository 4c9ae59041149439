// What the scenes share: the people, the oils, a contest at each stage, and the calls that run one.
import calls { Edit, Seen }
import test_tabs { BrowserTab, css }
import time
import server/scenarios { TestClient }
import ../share/scale { FlightLimit, Score }
import ./closing
import ./consistency { Report }
import ./contests { Details }
import ./glasses
import ./oils { Entry }
import ./panel
import ./people { id_of, invited }
import ./results { Ranking }
import ./scoring
import ./tasting { Lineup, Serving }

// A contest, and the client of the steward who runs it.
pub data Prize { id: Text, steward: TestClient }

pub fn details(name: Str, day: Str = "2027-03-06") -> Details {
  Details { name, press: "Maasra Ben Salem", day: time.Date.parse(day) else panic("not a date") }
}

pub fn new_prize(steward: TestClient, name: Str) -> Prize {
  Prize { id: steward.send(Server.contests.start(details(name))), steward }
}

// Salma is its steward.
pub fn empty_prize() -> Prize { new_prize(invited("Salma", :steward).0, "Harvest Prize") }

pub fn Prize.salma_id(self) -> Text { id_of(@steward, "salma@example.com") }

pub fn Prize.summary(self) -> contests.Summary { @steward.send(Server.contests.get(@id)) }

pub fn Prize.cancel(self) { @steward.send(Server.contests.cancel(Seen.of(@summary()))) }

// ## Oils

pub fn entry(name: Str, grower_id: Text? = none) -> Entry {
  Entry { name, grower: "{name}'s grower", grower_id }
}

// Returns the new oil's id.
pub fn Prize.enter(self, oil: Entry, is_repeat: Bool = false) -> Text {
  oil_id = @steward.send(Server.oils.register(@id, oil))
  if is_repeat { @set_repeat(oil_id, true) }
  oil_id
}

// The same, for an oil whose variety and grower's name don't matter.
pub fn Prize.register(self, name: Str, is_repeat: Bool = false, grower_id: Text? = none) -> Text {
  @enter(entry(name, grower_id), is_repeat: is_repeat)
}

pub fn Prize.set_repeat(self, oil_id: Str, is_repeat: Bool) {
  @steward.send(Server.oils.set_repeat(@id, oil_id, is_repeat))
}

// `position` is the oil's in the register, here and in `withdraw`.
pub fn Prize.correct(self, position: Int, oil: Entry) {
  listed = copy @listed_oils()[position]
  _ = @steward.send(Server.oils.correct(@id, listed.id, Edit.of(listed.entry, oil)))
}

pub fn Prize.withdraw(self, position: Int) {
  @steward.send(Server.oils.withdraw(@id, Seen.of(@listed_oils()[position])))
}

pub fn Prize.listed_oils(self) -> List<oils.Registered> { @steward.send(Server.oils.list(@id)) }

// ## Judges

pub data Taster { id: Text, client: TestClient }

pub fn taster(name: Str) -> Taster {
  (client, id) = invited(name)
  Taster { id, client }
}

// Invites someone, and puts them on the panel.
pub fn Prize.seat(self, name: Str) -> Taster {
  judge = taster(name)
  @steward.send(Server.panel.seat(@id, judge.id))
  judge
}

pub fn Prize.excuse(self, judge: Taster) { @steward.send(Server.panel.excuse(@id, judge.id)) }

// ## The tasting

pub fn Prize.lineup(self) -> Lineup { @steward.send(Server.tasting.lineup(@id)) }

// The glasses, in the order of their codes.
pub fn Prize.codes(self) -> List<glasses.Code> { @lineup().codes }

// The glasses in each flight. There are no flights in one sitting.
pub fn Prize.flights(self) -> List<List<glasses.Code>> { @lineup().flights?.glasses else [] }

pub fn Prize.choosing(self, limit: FlightLimit?) -> calls.ExportCall<Serving> {
  saved = Serving { limit: @lineup().flights?.limit }
  Server.tasting.choose_flights(@id, Edit.of(saved, Serving { limit }))
}

pub fn Prize.choose_flights(self, limit: FlightLimit?) { _ = @steward.send(@choosing(limit)) }

// Opens it from a screen that shows `seen`.
pub fn Prize.open_as_seen(self, seen: Lineup) {
  @steward.send(Server.tasting.open(@id, Seen.of(seen.codes), Seen.of(seen.flights)))
}

pub fn Prize.open_tasting(self) { @open_as_seen(@lineup()) }

// Scores the glasses that the judge's card shows. `scores` has the whole contest's, oil by oil in
// the order that they were registered, with two for a repeat. With flights, the earlier comes
// first.
pub fn Prize.score(self, judge: Taster, scores: [Score]) {
  (flights, shown) = (@flights(), @card(judge.client).marks)
  codes = @listed_oils().flat_map(oil => {
    oil.codes.sorted_by(code => flights.find_where(flight => flight.has(code)) else 0)
  })

  for i, code in codes {
    if shown.any(mark => mark.code == code) {
      judge.client.send(Server.scoring.score(@id, code, scores[i]))
    }
  }
}

// The same, and then hands them in.
pub fn Prize.hand_in(self, judge: Taster, scores: [Score]) {
  @score(judge, scores)
  judge.client.send(@handing_in(judge.client))
}

pub fn Prize.card(self, judge: TestClient) -> scoring.Scorecard {
  judge.send(Server.scoring.card(@id))
}

// The call that hands in this judge's card, just as it's saved.
pub fn Prize.handing_in(self, judge: TestClient) -> calls.ExportCall<()> {
  shown = @card(judge)
  Server.scoring.hand_in(@id, shown.marks, shown.flight)
}

pub fn Prize.serve(self, flight: Int) { @steward.send(Server.tasting.serve(@id, flight)) }

// ## Results

pub fn Prize.close(self) { @steward.send(Server.closing.close(@id)) }

// As the steward is sent it.
pub fn Prize.ranking(self) -> Ranking { @ranking_for(@steward) }

pub fn Prize.ranking_for(self, person: TestClient) -> Ranking {
  person.send(Server.results.ranking(@id))
}

pub fn Prize.report(self, judge: TestClient) -> Report { judge.send(Server.consistency.mine(@id)) }

// Each oil's name and the score that's shown for it, with the winner first.
pub fn Prize.scores(self) -> List<(Text, Int?)> {
  @ranking().standings.map(it => (it.oil, it.score))
}

pub fn Prize.votes_of(self, judges: [Taster]) -> List<Int> {
  judges.map(judge => Int(@report(judge.client).votes))
}

// ## Screens

// Opens one of the contest's screens, as in `prize.open(ali, "/card")`.
pub fn Prize.open(self, person: TestClient, screen: Str = "") -> BrowserTab {
  person.open_tab("/contests/{@id}{screen}")
}

// The cells of a table's column, where the first is 1.
pub fn column(tab: BrowserTab, number: Int) -> List<Text> {
  tab.texts(css("tbody tr > :nth-child({number})"))
}

// ## Contests to start from

// Each is for Amber's two glasses, and then Baraka, Chams and Dalia. They earn 3, 1 and 2 votes.
pub const ali_card: List<Score> = [13, 14, 15, 15, 12]
pub const bechir_card: List<Score> = [10, 14, 13, 12, 12]
pub const dorra_card: List<Score> = [13, 15, 13, 14, 11]

pub const cards = [ali_card, bechir_card, dorra_card]

// What `Prize.scores` gives, once those three have been counted.
pub const panel_of_three: List<(Text, Int?)> = [
  ("Chams", some(14)), ("Baraka", some(14)), ("Amber", some(13)), ("Dalia", some(12)),
]

// An open tasting of those four oils. With a limit, it has flights of three glasses and two.
pub fn four_oils(names: [Str], limit: FlightLimit? = none) -> (Prize, List<Taster>) {
  prize = empty_prize()
  for name in ["Amber", "Baraka", "Chams", "Dalia"] {
    _ = prize.register(name, is_repeat: name == "Amber")
  }

  judges = names.map(name => prize.seat(name))
  if limit is not none { prize.choose_flights(limit) }
  prize.open_tasting()
  (prize, judges)
}

// The same in flights, where Ali, Bechir and Dorra have each handed in flight 1 of 2.
pub fn after_flight_one() -> (Prize, List<Taster>) {
  (prize, judges) = four_oils(["Ali", "Bechir", "Dorra"], limit: 3)
  for i, judge in judges { prize.hand_in(judge, cards[i]) }
  (prize, judges)
}

// The first `repeats` of its oils are poured twice.
pub fn prize_with(oils: Int, repeats: Int) -> Prize {
  prize = empty_prize()
  for i in 0..oils { _ = prize.register("Oil {i + 1}", is_repeat: i < repeats) }
  prize
}

// Ali and Bechir have handed in flight 2 of 3, and Emna has just been seated.
pub fn with_a_late_judge() -> (Prize, Taster, Taster) {
  prize = prize_with(6, repeats: 1)
  (ali, bechir) = (prize.seat("Ali"), prize.seat("Bechir"))
  prize.choose_flights(3)
  prize.open_tasting()
  for flight in 1..=2 {
    if flight > 1 { prize.serve(flight) }
    for judge in [copy ali, copy bechir] { prize.hand_in(judge, [12; 7]) }
  }

  emna = prize.seat("Emna")
  (prize, bechir, emna)
}

// Amber is poured twice, and Baraka and Chams once. Ali and Bechir are the judges.
pub fn ready_prize() -> (Prize, Taster, Taster) {
  prize = empty_prize()
  for name in ["Amber", "Baraka", "Chams"] { _ = prize.register(name, is_repeat: name == "Amber") }
  (ali, bechir) = (prize.seat("Ali"), prize.seat("Bechir"))
  (prize, ali, bechir)
}

// The same, once its tasting has opened.
pub fn open_prize() -> (Prize, Taster, Taster) {
  (prize, ali, bechir) = ready_prize()
  prize.open_tasting()
  (prize, ali, bechir)
}

// The same, once it has closed. Ali's two scores for Amber are 1 apart, which earns three votes,
// and Bechir's are 6 apart, which earns one.
pub fn closed_prize() -> (Prize, Taster, Taster) {
  (prize, ali, bechir) = open_prize()
  prize.hand_in(ali, [14, 13, 17, 12])
  prize.hand_in(bechir, [9, 15, 10, 18])
  prize.close()
  (prize, ali, bechir)
}
