// What the server saves, and how it's looked up. Rows are held in memory, and each change is synced
// to a log on disk before the reply is sent. rules.stet says how they may change.
import time
import server/members
import server/private_rows { Private }
import server/saved_state
import server/store
import ../share/flavors { Flavor }
import ../share/names { Name, name_key }
import ../share/scale { Score, Votes }
import ../share/varieties { Variety }
import ./feedback { Noticed }
import ./flights { FlightNumber, Flights }
import ./glasses { Code, Pour }
import ./roles { Role }
import ./rules
import ./soundness
import ./tally { Placing }
import ./changes

// ## The rows

// A contest moves through these in order, and never goes back.
pub type Stage = preparing | tasting | closed

pub data Contest {
  name: Name,
  press: Name,
  day: time.Date,  // This is only shown. The steward opens and closes the tasting by hand.
  steward_id: Text,
  stage: Stage,
  codes: List<Code> = [],           // Once the tasting opens, these are its glasses, in order.
  latest_flight: FlightNumber = 1,  // the last to be served, where opening serves the first
}

// `grower_id` is the grower's account, if they have one.
pub data Oil { name: Name, variety: Variety, grower: Name, grower_id: Text? }

// Two oils match if these are equal. The grower's account plays no part.
pub fn Oil.identity(self) -> (Text, Variety, Text) {
  (name_key(@name), @variety, name_key(@grower))
}

// A contest's id and an oil's.
pub type OilKey = (Text, Text)

// An oil is found by its contest's id and its grower's, or by that id and the names in its
// identity.
pub data OilIndexes { grower: store.Index<(Text, Text)>, names: store.Index<(Text, Text, Text)> }

pub OilIndexes is store.Indexes<OilKey, Oil> {
  fn add_keys(edit self, key: OilKey, oil: Oil) {
    if oil.grower_id is some(grower_id) { @grower.add((key.0, grower_id)) }
    (name, _, grower) = oil.identity()
    @names.add((key.0, name, grower))
  }
}

// A judge's place on a contest's panel. With flights, their card is in once the last one is.
pub data Seat { has_handed_in_card: Bool = false }

pub Seat is store.Row { has_handed_in_card as "has_handed_in" }

// A contest's id and a judge's.
pub type SeatKey = (Text, Text)

// A contest's id, a judge's and a glass's code.
pub type MarkKey = (Text, Text, Int)

pub type State {
  // By user id. Only stewards are shown other people's email addresses.
  pub names: store.Table<Text, Name> = store.Table(),
  pub contests: store.Table<Text, Contest> = store.Table(),  // by id
  pub oils: store.Table<OilKey, Oil, store.InMemory, OilIndexes> = store.Table(),
  pub seats: store.Table<SeatKey, Seat> = store.Table(),

  // How many flights a judge has handed in, not counting the last, which is on their seat. Like
  // their scores, this outlasts the seat, so that excusing them can't reopen an earlier flight.
  pub flights_in: store.Table<SeatKey, Size> = store.Table(),

  // These belong to the contest's steward.
  pub pours: store.Table<OilKey, Private<Pour>> = store.Table(),

  // By contest id. One that's served in one sitting has none. Which glasses are in a flight is a
  // secret that its judges come to share, so these have no one owner. access.stet gives them out.
  pub flights: store.Table<Text, Flights> = store.Table(),

  // These belong to the judge. That a row is there shows only that a glass has been scored.
  pub scores: store.Table<MarkKey, Private<Score>> = store.Table(),
  pub flavors: store.Table<MarkKey, Private<List<Flavor>>> = store.Table(),

  // By contest id. A row is saved at closing, and tells everyone what was in the glasses.
  pub rankings: store.Table<Text, List<Placing>> = store.Table(),

  // What the panel noticed, by contest id and then by oil id. This is saved at closing too.
  pub feedback: store.Table<Text, Map<Text, List<Noticed>>> = store.Table(),

  // The votes that each card had in the ranking. These are saved at closing, and belong to the
  // judge. A contest that closed before this table was added has none.
  pub counted_votes: store.Table<SeatKey, Private<Votes>> = store.Table(),
}

pub State is store.Tables

// ## Lookups

// The ids of the judges who still hold their cards.
pub fn State.awaited_for_card(self, contest_id: Str) -> List<Text> {
  // Closing and its rule both call this, so only this claim would notice a mistake in it.
  claim result.is_empty() == every key: SeatKey {
    key.0 != contest_id or @seats.row(key)?.has_handed_in_card != false
  }

  seats = @seats.all().under(contest_id).to_list()
  seats.filter(((_, seat)) => not seat.has_handed_in_card).map(((key, _)) => key.1)
}

// The ids of the judges who have yet to hand in this flight, which isn't the last.
pub fn State.awaited_for_flight(self, contest_id: Str, flight: FlightNumber) -> List<Text> {
  // Serving and its rule both call this, so only this claim would notice a mistake in it.
  claim result.is_empty() == every key: SeatKey {
    key.0 != contest_id or @seats.row(key) is none or (@flights_in.row(key) else 0) >= flight
  }

  seats = @seats.keys_in(:under(contest_id))
  seats.filter(key => (@flights_in.get(key) else 0) < flight).map(key => key.1)
}

// One sitting counts as a single flight.
pub fn State.flight_count(self, contest_id: Str) -> Int { @flights.get(contest_id)?.count else 1 }

// The flight that a judge is at, and whether they've handed that one in. Their `Seat` says whether
// the whole card is in.
pub data Progress { flight: FlightNumber, has_handed_in_flight: Bool }

pub fn State.progress(self, key: SeatKey) -> Progress {
  latest = @contests.get(key.0)?.latest_flight else 1
  handed_in = @flights_in.get(key) else 0
  Progress {
    flight: min(handed_in + 1, latest),
    has_handed_in_flight: handed_in >= latest or @seats.get(key)?.has_handed_in_card == true,
  }
}

pub fn State.oil_in(self, contest_id: Str, pour: Pour) -> Oil {
  @oils.get((contest_id, pour.oil_id)) else panic("every pour is of an oil")
}

pub fn State.has_oil_in(self, contest_id: Str, user_id: Str) -> Bool {
  // Seating a judge and its rule both call this, so only this claim would notice a mistake in it.
  claim result == any key: OilKey { key.0 == contest_id and @oils.row(key)?.grower_id == user_id }

  @oils.count_by(it => it.grower, (contest_id, user_id)) > 0
}

// Whether `oil` matches any of the contest's oils, apart from the one that's saved at `key`.
pub fn State.has_match(self, key: OilKey, oil: Oil) -> Bool {
  // Saving an oil and its rule both call this, so only this claim would notice a mistake in it.
  claim result == any other: OilKey {
    other.0 == key.0 and other != key and @oils.row(other)?.identity() == oil.identity()
  }

  identity = oil.identity()
  namesakes = @oils.all_with_key(it => it.names, (key.0, identity.0, identity.2)).to_list()
  prove every found in namesakes { found.0.0 == key.0 and @oils.row(found.0) == found.1 }
  namesakes.any(((other, saved)) => other != key and saved.identity() == identity)
}

// Whether they're a judge or a grower in any contest that hasn't closed.
pub fn State.is_taking_part(self, user_id: Str) -> Bool {
  // Withdrawing and its rule both call this, so only this claim would notice a mistake in it.
  claim result == any id: Text {
    @contests.row(id)?.stage is some(:preparing | :tasting)
      and (@seats.row((id, user_id)) is not none or @has_oil_in(id, user_id))
  }

  @contests.all().to_list().any(((id, contest)) => {
    contest.stage is not :closed and (@seats.has((id, user_id)) or @has_oil_in(id, user_id))
  })
}

// ## The store

pub const database = saved_state.Database<State>.new()

// Users sign in with an email address that they've shown is theirs. Their session is in a cookie.
pub const store_options: saved_state.Options = saved_state.Options {
  members: members.Options {
    token_transport: :cookie,
    names: :confirmed_emails,
    top_role: Role.admin.rank(),  // so that an admin who leaves can be removed by another
  },
}

pub State is saved_state.Stored {
  keeps_members = true
  keeps_jobs = true
  staff_role = Role.steward.rank()  // The lowest rank for an export that takes `Staff`.

  // This runs after every change, and nothing is saved if a rule is broken.
  fn rules(before: State, after: State, edit tx: saved_state.Tx) {
    // A new table won't compile until it's listed here, as a reminder to give it rules.
    State {
      names: _,
      contests: _,
      oils: _,
      seats: _,
      flights_in: _,
      pours: _,
      flights: _,
      scores: _,
      flavors: _,
      rankings: _,
      feedback: _,
      counted_votes: _,
    } = after

    rules.check_owners(before, after, edit tx)
    rules.check_glasses(before, after, edit tx)
    rules.check_names(before, after, edit tx)
    rules.check_panel(before, after, edit tx)
    rules.check_opening(before, after, edit tx)
    rules.check_tasting(before, after, edit tx)
    rules.check_ending(before, after, edit tx)

    // Only the tests that break a rule on purpose skip these.
    if not tx.skips_proof {
      proved require if soundness.is_sound(before) { soundness.pours_are_filed(after) }
      proved require if soundness.is_sound(before) { soundness.glasses_are_apart(after.pours) }
      proved require if soundness.is_sound(before) { soundness.glasses_are_served(after) }
      proved require if soundness.is_sound(before) { soundness.repeats_are_apart(after) }
      proved require if soundness.is_sound(before) { soundness.glasses_have_flights(after) }
      proved require if soundness.is_sound(before) { soundness.flights_are_full(after) }
      proved require if soundness.is_sound(before) { soundness.cards_are_full(after) }
      proved require if soundness.is_sound(before) { soundness.only_closed_are_ranked(after) }
      proved require if soundness.is_sound(before) { changes.keeps_draws(before, after) }
      proved require changes.keeps_earlier_flights(before, after)
      proved require changes.keeps_what_is_handed_in(before, after, tx.user_id)
    }
  }
}
