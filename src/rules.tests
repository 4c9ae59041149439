// These tests break each rule in `State.rules` on purpose. The mutations never do, so nothing else
// would notice if a rule were weakened or removed.
import server/saved_state
import ../share/flavors { Flavor }
import ../share/scale { Votes }
import ./flights { FlightNumber }
import ./glasses { Code, Pour }
import ./saved_rows {
  add_oil, all_handed_in, close, contest_at, flights_of, hand_in, mark, oil_of, scored_state,
  state_at,
}
import ./sealed
import ./state { Contest, Oil, Seat }

fn new_pour(code: glasses.Code = 103) -> Pour { Pour { oil_id: "new", first: code, second: none } }

// Returns the name of the first rule that this edit breaks, or "" if it's allowed.
fn broken_by(user_id: Str, before: State, role: Int = 0, make_edit: fn(edit State)) -> Text {
  var after = copy before, tx = saved_state.fake_tx(user_id, Moment.epoch(), role)
  make_edit(edit after)
  saved_state.run_rules(before, after, edit tx)
  if tx.broken_rule is some(rule) { "{rule.text()}" } else { "" }
}

test "only a steward can set someone else's name" {
  expect broken_by("ann", State {}, db => db.names.put("ann", "Ann")) == ""
  expect broken_by("bo", State {}, Role.steward.rank(), db => db.names.put("ann", "Ann")) == ""
  expect broken_by("bo", State {}, db => db.names.put("ann", "Ann"))
    == "only a steward can set someone else's name"
}

test "only its steward runs a contest" {
  (rule, before) = ("only its steward runs a contest", state_at(:preparing))
  expect broken_by("salma", State {}, db => db.contests.put("c", contest_at(:preparing))) == ""
  expect broken_by("ali", before, db => db.contests.remove("c")) == rule
  expect broken_by("ali", before, db => db.contests.put("d", contest_at(:preparing))) == rule
  expect broken_by("ali", before, db => db.oils.put(("c", "a"), oil_of("ali"))) == rule
  expect broken_by("ali", before, db => db.pours.put(("c", "b"), Private("salma", new_pour())))
    == rule
  expect broken_by("cyrine", before, db => db.seats.put(("c", "cyrine"), Seat {})) == rule
  expect broken_by("ali", before, db => db.seats.remove(("c", "bechir"))) == rule

  handed_over = contest_at(:preparing, "ali")
  expect broken_by(each("salma", "ali"), before, db => db.contests.put("c", handed_over)) == rule
}

test "a contest can get its rows as it's started, but only from its steward" {
  (rule, started) = ("only its steward runs a contest", state_at(:preparing))
  before = State { names: copy started.names }
  expect broken_by("salma", before, db => { db = copy started }) == ""
  expect broken_by("ali", before, db => { db = copy started }) == rule
  expect broken_by("salma", before, db => {
    db.contests.put("d", contest_at(:preparing))
    db.seats.put(("c", "ali"), Seat {})
  }) == rule
}

test "every oil is poured, in secret" {
  (rule, before) = ("every oil is poured, in secret", state_at(:preparing))
  expect broken_by("salma", before, db => add_oil(edit db, new_pour())) == ""
  expect broken_by("salma", before, db => add_oil(edit db, new_pour(), owner: "ali")) == rule
  expect broken_by("salma", before, db => db.oils.put(("c", "new"), oil_of(none))) == rule
  expect broken_by("salma", before, db => db.oils.remove(("c", "a"))) == rule
  expect broken_by("salma", before, db => db.pours.remove(("c", "a"))) == rule
}

test "no two glasses share a code" {
  pour = new_pour(each(100, 101, 102))
  expect broken_by("salma", state_at(:preparing), db => add_oil(edit db, pour))
    == "no two glasses share a code"
}

test "no oil is entered twice" {
  (rule, twin) = ("no oil is entered twice", oil_of(none, name: "OIL  b"))
  var before = state_at(:preparing)
  expect broken_by("salma", before, db => db.oils.put(("c", "a"), twin)) == rule
  expect broken_by("salma", before, db => db.oils.put(("c", "b"), twin)) == ""
  expect broken_by("salma", before, db => {
    add_oil(edit db, new_pour())
    db.oils.put(("c", "new"), twin)
  }) == rule

  before.oils.put(("c", "a"), twin)
  expect broken_by("salma", before, db => db.oils.put(("c", "a"), oil_of("cyrine", name: "Oil b")))
    == ""
}

test "a contest whose oils already match can still open and close" {
  var preparing = state_at(:preparing), tasted = all_handed_in()
  preparing.oils.put(("c", "a"), oil_of(none, name: "Oil b"))
  tasted.oils = copy preparing.oils
  expect broken_by_opening(preparing, [100, 101, 102]) == ""
  expect broken_by("salma", tasted, db => close(edit db)) == ""
}

test "a new name shows something, but a saved one may stay" {
  (rule, blank) = ("a new name shows something", each("\u{200f}", "\u{ad} \u{2800}", "\u{3164}"))
  var before = state_at(:preparing)
  (contest, oil) = (contest_at(:preparing), oil_of(none))
  expect broken_by("ali", before, db => db.names.put("ali", blank)) == rule
  for bad in [Contest { ..contest, name: blank }, Contest { ..contest, press: blank }] {
    for id in ["c", "d"] {
      expect broken_by("salma", before, db => db.contests.put(id, bad)) == rule
    }
  }

  for bad in [Oil { ..oil, name: blank }, Oil { ..oil, grower: blank }] {
    expect broken_by("salma", before, db => db.oils.put(("c", "a"), bad)) == rule
  }

  before.oils.put(("c", "a"), oil_of(none, name: blank))
  expect broken_by("salma", before, db => db.oils.put(("c", "a"), oil_of("cyrine", name: blank)))
    == ""
}

test "neither the steward nor a grower can judge" {
  before = state_at(:preparing)
  expect broken_by("salma", before, db => db.seats.put(("c", "cyrine"), Seat {})) == ""
  expect broken_by("salma", before, db => db.seats.put(("c", "salma"), Seat {}))
    == "the steward can't judge"
  expect broken_by("salma", before, db => db.seats.put(("c", "habib"), Seat {}))
    == "a grower can't judge"
  expect broken_by("salma", before, db => db.oils.put(("c", "a"), oil_of("ali")))
    == "a grower can't judge"
}

test "judges and growers have accounts until closing" {
  (rule, rank) = ("judges and growers have accounts until closing", Role.steward.rank())
  (before, id) = (state_at(each(:preparing, :tasting)), each("ali", "habib"))
  expect broken_by("salma", before, db => db.seats.put(("c", "nobody"), Seat {})) == rule
  expect broken_by("salma", before, db => db.oils.put(("c", "a"), oil_of("nobody"))) == rule
  expect broken_by("salma", before, rank, db => db.names.remove(id)) == rule
  expect broken_by("salma", before, rank, db => db.names.remove("cyrine")) == ""
  expect broken_by("salma", state_at(:closed), rank, db => db.names.remove(id)) == ""
}

test "a contest goes through its stages in order" {
  rule = "a contest goes through its stages in order"
  (from, to): (Stage, Stage) =
    each((:preparing, :closed), (:tasting, :preparing), (:closed, :tasting))
  expect broken_by("salma", state_at(from), db => db.contests.put("c", contest_at(to))) == rule
  expect broken_by("salma", State {}, db => db.contests.put("c", contest_at(:tasting))) == rule
}

test "a tasting opens with all that it needs" {
  rule = "a tasting opens with all that it needs"
  expect broken_by_opening(state_at(:preparing), [100, 101, 102]) == ""
  expect broken_by_opening(state_at(:preparing), each([100, 102], [102, 100, 101])) == rule

  var one_judge = state_at(:preparing)
  var no_repeat = state_at(:preparing)
  var one_oil = state_at(:preparing)
  one_judge.seats.remove(("c", "ali"))
  add_oil(edit no_repeat, Pour { oil_id: "a", first: 100, second: none })
  one_oil.pours.remove(("c", "b"))
  expect broken_by_opening(one_judge, [100, 101, 102]) == rule
  expect broken_by_opening(no_repeat, [100, 102]) == rule
  expect broken_by_opening(one_oil, [100, 101]) == rule
}

fn broken_by_opening(before: State, codes: List<Code>) -> Text {
  broken_by("salma", before, db => db.contests.put("c", Contest { ..contest_at(:tasting), codes }))
}

test "the glasses are fixed once the tasting opens" {
  (rule, before) = ("the glasses are fixed once the tasting opens", state_at(:tasting))
  expect broken_by("salma", before, db => add_oil(edit db, new_pour())) == rule
  expect broken_by("salma", before, db => add_oil(edit db, Pour {
    oil_id: "a",
    first: 100,
    second: none,
  })) == rule

  expect broken_by_opening(before, [100, 102]) == rule
}

// Flight 1 has glasses 100 and 102, and flight 2 has 101.
fn in_flights(take db: State) -> State {
  db.flights.put("c", flights_of([1, 2, 1]))
  db
}

test "every glass is in a flight, apart from its twin" {
  (rule, before) = ("every glass is in a flight, apart from its twin", state_at(:preparing))
  expect broken_by("salma", before, db => db.flights.put("c", flights_of([1, 2, 1]))) == ""
  bad: List<Int> = each([1, 1, 2], [1, 2], [1, 2, 3], [1, 3, 2], [0, 2, 1], [1, 0, 1])
  expect broken_by("salma", before, db => db.flights.put("c", flights_of(bad))) == rule
  expect broken_by("salma", in_flights(before), db => add_oil(edit db, new_pour())) == rule
}

test "flights are drawn again only for new glasses or a new limit" {
  before = in_flights(state_at(:preparing))
  expect broken_by("salma", before, db => db.flights.put("c", flights_of([2, 1, 1])))
    == "flights are drawn again only for new glasses or a new limit"
  expect broken_by("salma", before, db => db.flights.put("c", flights_of([2, 1, 1], limit: 4)))
    == ""
  expect broken_by("salma", before, db => {
    add_oil(edit db, new_pour())
    db.flights.put("c", flights_of([2, 1, 1, 2]))
  }) == ""
}

test "only the steward chooses the flights, and only before opening" {
  (rule, tasting) = ("the glasses are fixed once the tasting opens", state_at(:tasting))
  expect broken_by("ali", in_flights(state_at(:preparing)), db => db.flights.remove("c"))
    == "only its steward runs a contest"
  expect broken_by("salma", tasting, db => db.flights.put("c", flights_of([1, 2, 1]))) == rule
  expect broken_by("salma", in_flights(tasting), db => db.flights.remove("c")) == rule
}

test "a judge marks only their own card, while they hold it" {
  (rule, before) = ("a judge marks only their own card, while they hold it", state_at(:tasting))
  expect broken_by("ali", before, db => mark(edit db, "ali", 100)) == ""
  expect broken_by("ali", before, db => mark(edit db, "bechir", 100, owner: "ali")) == rule
  expect broken_by("ali", before, db => mark(edit db, "ali", 100, owner: "salma")) == rule
  expect broken_by("ali", before, db => mark(edit db, "ali", 999)) == rule
  expect broken_by("salma", before, db => mark(edit db, "salma", 100)) == rule
  expect broken_by("ali", state_at(:closed), db => mark(edit db, "ali", 100)) == rule
  expect broken_by("ali", scored_state(), db => db.scores.remove(("c", "ali", 100))) == rule
  expect broken_by(
    "bechir",
    scored_state(),
    db => db.scores.put(("c", "bechir", 100), Private("bechir", 3)),
  ) == rule
}

test "only its judge hands in a card, with every glass scored" {
  rule = "only its judge hands in a card, with every glass scored"
  expect broken_by("ali", scored_state(), db => hand_in(edit db, "ali")) == ""
  expect broken_by("ali", state_at(:tasting), db => hand_in(edit db, "ali")) == rule
  expect broken_by("ali", state_at(:preparing), db => hand_in(edit db, "ali")) == rule
  expect broken_by("salma", scored_state(), db => hand_in(edit db, each("ali", "cyrine"))) == rule
  expect broken_by("salma", scored_state(), db => db.seats.put(("c", "bechir"), Seat {})) == rule
}

test "a card that's been handed in isn't thrown out" {
  expect broken_by("salma", scored_state(), db => db.seats.remove(("c", "ali"))) == ""
  expect broken_by("salma", scored_state(), db => db.seats.remove(("c", "bechir")))
    == "a card that's been handed in isn't thrown out"
}

// Flight `latest` of two has been served, and both judges have handed in `handed_in` of them.
fn at_flight(latest: FlightNumber, handed_in: Size) -> State {
  var sample = in_flights(state_at(:tasting))
  serve(edit sample, latest)
  for judge_id in ["ali", "bechir"] {
    sample.flights_in.put(("c", judge_id), handed_in)
    for code in [100, 102] { mark(edit sample, judge_id, code) }
  }

  sample
}

fn serve(edit db: State, flight: FlightNumber) {
  _ = db.contests.update("c", contest => { contest.latest_flight = flight })
}

test "a judge marks only the flight that they're at, while they hold it" {
  (latest, handed_in, open_glass): (FlightNumber, Size, Int?) =
    each((1, 0, some(100)), (1, 1, none), (2, 0, some(100)), (2, 1, some(101)))
  code = each(100, 101)
  broken = broken_by("ali", at_flight(latest, handed_in), db => {
    db.scores.put(("c", "ali", code), Private("ali", 3))
  })

  expect broken
    == if code == open_glass { "" } else { "a judge marks only their own card, while they hold it" }
}

test "only its judge hands in a flight, in full and in order" {
  rule = "only its judge hands in a flight, in full and in order"
  ali: SeatKey = ("c", "ali")
  expect broken_by("ali", at_flight(1, 0), db => db.flights_in.put(ali, 1)) == ""
  expect broken_by("ali", at_flight(1, 1), db => db.flights_in.put(ali, 0)) == ""
  expect broken_by("ali", at_flight(2, 0), db => db.flights_in.put(ali, 2)) == rule
  expect broken_by("ali", at_flight(2, 1), db => db.flights_in.put(ali, 0)) == rule
  expect broken_by("ali", at_flight(2, 1), db => db.flights_in.remove(ali)) == rule
  expect broken_by("salma", at_flight(1, 0), db => db.flights_in.put(ali, 1)) == rule

  var unscored = at_flight(1, 0), excused = at_flight(1, 0), behind = at_flight(2, 0)
  unscored.scores.remove(("c", "ali", 102))
  excused.seats.remove(ali)
  mark(edit behind, "ali", 101)
  expect broken_by("ali", unscored, db => db.flights_in.put(ali, 1)) == rule
  expect broken_by("ali", excused, db => db.flights_in.put(ali, 1)) == rule
  for before in [behind, at_flight(2, 1)] {
    expect broken_by("ali", before, db => hand_in(edit db, "ali"))
      == "only its judge hands in a card, with every glass scored"
  }
}

test "a flight is served once the panel has handed in the one before" {
  rule = "a flight is served once the panel has handed in the one before"
  expect broken_by("salma", at_flight(1, 1), db => serve(edit db, 2)) == ""
  expect broken_by("salma", at_flight(1, 0), db => serve(edit db, 2)) == rule
  expect broken_by("salma", at_flight(2, 2), db => serve(edit db, each(1, 3))) == rule

  var one_judge = at_flight(1, 1), late_judge = at_flight(1, 1)
  one_judge.seats.remove(("c", "ali"))
  late_judge.seats.put(("c", "cyrine"), Seat {})
  for before in [one_judge, late_judge] {
    expect broken_by("salma", before, db => serve(edit db, 2)) == rule
  }
}

test "a contest closes with every card in, and has a ranking only then" {
  (rule, before) = ("a contest closes with every card in", all_handed_in())
  expect broken_by("salma", before, db => close(edit db)) == ""
  expect broken_by("salma", scored_state(), db => close(edit db)) == rule
  expect broken_by("salma", before, db => db.contests.put("c", contest_at(:closed))) == rule
  expect broken_by("salma", before, db => db.rankings.put("c", sealed.count(db, "c")))
    == "results are saved only at closing"

  var one_judge = scored_state()
  one_judge.seats.remove(("c", "ali"))
  expect broken_by("salma", one_judge, db => close(edit db)) == rule
}

test "a ranking is the count of the cards" {
  broken = broken_by("salma", all_handed_in(), db => {
    close(edit db)
    _ = db.rankings.update("c", placings => { placings[0].place = 2 })
  })

  expect broken == "a ranking is the count of the cards"
}

test "a ranking counts every seated judge and every oil, and nothing else" {
  var before = all_handed_in()
  before.scores.put(("c", "ali", 102), Private("ali", 20))
  for code in 100..=102 {
    before.scores.put(("c", "excused", code), Private("excused", 0))
  }

  before.pours.put(("d", "new"), Private("salma", new_pour(102)))
  expect broken_by("salma", before, db => close(edit db)) == ""

  // Each of these counts the contest as if one row were different.
  var mistaken = copy before
  match each(0..5) {
    0 => mistaken.seats.put(("c", "excused"), Seat { has_handed_in_card: true })
    1 => mistaken.seats.remove(("c", "bechir"))
    2 => mistaken.pours.remove(("c", "b"))
    3 => add_oil(edit mistaken, new_pour(102))
    else => mark(edit mistaken, "ali", 102)
  }

  broken = broken_by("salma", before, db => {
    close(edit db)
    db.rankings.put("c", sealed.count(mistaken, "c"))
  })

  expect broken == "a ranking is the count of the cards"
}

test "a judge's saved votes are those that were counted" {
  broken = broken_by("salma", all_handed_in(), db => {
    close(edit db)
    match each(0..3) {
      0 => db.counted_votes.put(("c", "ali"), Private("ali", 2))
      1 => db.counted_votes.put(("c", "ali"), Private("salma", 3))
      else => db.counted_votes.remove(("c", "bechir"))
    }
  })

  expect broken == "a judge's saved votes are those that were counted"
}

test "votes are saved only at closing, and only for the panel" {
  (rule, one_vote) = ("results are saved only at closing", Private<Votes>("ali", 1))
  var before = all_handed_in()
  expect broken_by("salma", before, db => db.counted_votes.put(("c", "ali"), one_vote)) == rule
  expect broken_by("salma", before, db => {
    close(edit db)
    db.counted_votes.put(("c", "cyrine"), Private("cyrine", 3))
  }) == rule

  close(edit before)
  expect broken_by("salma", before, db => db.counted_votes.put(("c", "ali"), one_vote)) == rule
}

test "a closed contest never changes" {
  rule = "a closed contest never changes"
  var before = all_handed_in()
  close(edit before)
  expect broken_by("salma", before, db => db.contests.remove("c")) == rule
  expect broken_by("salma", before, db => db.oils.put(("c", "b"), oil_of(none))) == rule
  expect broken_by("salma", before, db => db.seats.put(("c", "cyrine"), Seat {})) == rule
}

test "flavors and feedback are held to the same rules as scores and the ranking" {
  noted = Private<List<Flavor>>("bechir", [:musty])
  expect broken_by("ali", state_at(:tasting), db => db.flavors.put(("c", "bechir", 100), noted))
    == "a judge marks only their own card, while they hold it"
  expect broken_by("salma", all_handed_in(), db => db.feedback.put("c", Map()))
    == "results are saved only at closing"
}

test "a canceled contest leaves nothing" {
  expect broken_by("salma", scored_state(), db => db.contests.remove("c"))
    == "a canceled contest leaves nothing"
}

test "a canceled contest leaves no flights" {
  var before = State {}
  if each(true, false) {
    before = in_flights(before)
  } else {
    before.flights_in.put(("c", "ali"), 1)
  }

  before.contests.put("c", contest_at(:preparing))
  expect broken_by("salma", before, db => db.contests.remove("c"))
    == "a canceled contest leaves nothing"
}
