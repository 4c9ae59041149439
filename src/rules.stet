// The tests that `State.rules` puts every change through. Each compares the State before the change
// with the State after it, and reads only the rows that changed.
//
// A section lists its rules by name, and then spells them out in that order. `stet prove` shows
// that no mutation can break one that's followed by `proved require`.
import server/private_rows { Private }
import server/saved_state { Tx }
import server/store
import ../share/names { Name, visible }
import ../share/scale { min_judges, min_oils }
import ./audit
import ./flights
import ./glasses
import ./roles { Role }
import ./sealed
import ./state { MarkKey, OilKey, SeatKey, Stage, State }

// ## Who may change what

pub fn check_owners(before: State, after: State, edit tx: Tx) {
  only_own_name =
    after.names.all_changes(before.names, (member_id, _, _) => member_id == tx.user_id)
  tx.guard_rule(
    "only a steward can set someone else's name",
    only_own_name or tx.role >= Role.steward.rank(),
  )

  kept_steward = tx.keeps_rule(
    "only its steward runs a contest",
    only_its_steward_runs_it(before, after, tx.user_id),
  )
  proved require kept_steward
}

// A contest never changes hands, since two people would then know its glasses.
fn only_its_steward_runs_it(before: State, after: State, user_id: Str) -> Bool {
  after.contests.all_changes(before.contests, (_, old_contest, new_contest) => {
    (old_contest is none or old_contest?.steward_id == user_id)
      and (new_contest is none or new_contest?.steward_id == user_id)
  })
    and after.oils.all_changes(before.oils, (key, _, _) => runs(before, after, key.0, user_id))
    and after.pours.all_changes(before.pours, (key, _, _) => runs(before, after, key.0, user_id))
    and after.flights.all_changes(before.flights, (id, _, _) => runs(before, after, id, user_id))
    and after.seats.all_changes(before.seats, (key, old_seat, new_seat) => {
      (old_seat is none) == (new_seat is none) or runs(before, after, key.0, user_id)
    })
}

// A contest that's being run again gets its rows in the change that starts it.
fn runs(before: State, after: State, contest_id: Str, user_id: Str) -> Bool {
  is_run_by(if before.contests.has(contest_id) { before } else { after }, contest_id, user_id)
}

fn is_run_by(db: State, contest_id: Str, user_id: Str) -> Bool {
  db.contests.get(contest_id)?.steward_id == user_id
}

// ## Glasses and flights

pub fn check_glasses(before: State, after: State, edit tx: Tx) {
  kept_pours = tx.keeps_rule("every oil is poured, in secret", every_oil_is_poured(before, after))
  proved require kept_pours

  tx.guard_rule("no two glasses share a code", codes_are_distinct(before, after))

  kept_flights = tx.keeps_rule(
    "every glass is in a flight, apart from its twin",
    flights_suit_the_pours(before, after),
  )
  proved require kept_flights

  tx.guard_rule(
    "flights are drawn again only for new glasses or a new limit",
    draws_are_kept(before, after),
  )
}

// A pour's owner is the only one who can read it, so that has to be the steward.
fn every_oil_is_poured(before: State, after: State) -> Bool {
  after.oils.all_changes(before.oils, (key, old_oil, new_oil) => {
    (old_oil is none) == (new_oil is none) or is_paired(after, key)
  })
    and after.pours.all_changes(before.pours, (key, _, pour) => {
      is_paired(after, key)
        and (pour is none or pour?.owner == after.contests.get(key.0)?.steward_id)
    })
}

fn is_paired(db: State, key: OilKey) -> Bool { db.oils.has(key) == db.pours.has(key) }

fn codes_are_distinct(before: State, after: State) -> Bool {
  after.pours.all_changes(before.pours, (key, _, _) => {
    codes = glasses.serving_order(sealed.pours(after, key.0))
    Set.of(codes).size == codes.size
  })
}

// This could be broken by a bad draw, or by pouring a glass and not drawing again.
fn flights_suit_the_pours(before: State, after: State) -> Bool {
  after.flights.all_changes(before.flights, (id, _, _) => has_suitable_flights(after, id))
    and after.pours.all_changes(before.pours, (key, _, _) => has_suitable_flights(after, key.0))
}

fn has_suitable_flights(db: State, contest_id: Str) -> Bool {
  drawn = db.flights.get(contest_id) else return true
  sealed.pours(db, contest_id).all(pour => drawn.suit(pour))
}

// The steward may have printed the sheet, and poured from it.
fn draws_are_kept(before: State, after: State) -> Bool {
  after.flights.all_changes(before.flights, (id, old_flights, new_flights) => {
    old_flights?.limit != new_flights?.limit
      or old_flights == new_flights
      or not after.pours.all_changes(before.pours, (key, _, _) => key.0 != id)
  })
}

// ## Names

pub fn check_names(before: State, after: State, edit tx: Tx) {
  kept_oils_apart = tx.keeps_rule("no oil is entered twice", makes_no_new_match(before, after))
  proved require kept_oils_apart

  kept_names = tx.keeps_rule("a new name shows something", new_names_show_something(before, after))
  proved require kept_names
}

// An earlier release let oils match. Those may stay, and be corrected in ways that leave them so.
fn makes_no_new_match(before: State, after: State) -> Bool {
  after.oils.all_changes(before.oils, (key, old_oil, new_oil) => {
    oil = new_oil else return true
    old_oil?.identity() == oil.identity() or not after.has_match(key, oil)
  })
}

// An earlier release saved names that show nothing. Those may stay, and a contest that's run again
// gets its oils as they were, in the change that starts it.
fn new_names_show_something(before: State, after: State) -> Bool {
  after.names.all_changes(before.names, (_, old_name, new_name) => is_fit(old_name, new_name))
    and after.contests.all_changes(before.contests, (_, old_contest, new_contest) => {
      is_fit(old_contest?.name, new_contest?.name)
        and is_fit(old_contest?.press, new_contest?.press)
    })
    and after.oils.all_changes(before.oils, (key, old_oil, new_oil) => {
      not before.contests.has(key.0)
        or (is_fit(old_oil?.name, new_oil?.name) and is_fit(old_oil?.grower, new_oil?.grower))
    })
}

fn is_fit(old_name: Name?, new_name: Name?) -> Bool {
  name = new_name else return true
  old_name == name or not visible(name).is_empty()
}

// ## The panel

pub fn check_panel(before: State, after: State, edit tx: Tx) {
  kept_steward_out = tx.keeps_rule("the steward can't judge", steward_is_not_seated(before, after))
  proved require kept_steward_out

  kept_growers_out = tx.keeps_rule("a grower can't judge", growers_are_not_seated(before, after))
  proved require kept_growers_out

  kept_accounts = tx.keeps_rule(
    "judges and growers have accounts until closing",
    accounts_are_kept(before, after),
  )
  proved require kept_accounts
}

fn steward_is_not_seated(before: State, after: State) -> Bool {
  after.seats.all_changes(before.seats, (key, old_seat, new_seat) => {
    old_seat is not none or new_seat is none or not is_run_by(after, key.0, key.1)
  })
}

// This could be broken by seating a grower, or by naming a judge on an oil.
fn growers_are_not_seated(before: State, after: State) -> Bool {
  after.seats.all_changes(before.seats, (key, old_seat, new_seat) => {
    old_seat is not none or new_seat is none or not after.has_oil_in(key.0, key.1)
  })
    and after.oils.all_changes(before.oils, (key, _, oil) => {
      grower_id = oil?.grower_id else return true
      not after.seats.has((key.0, grower_id))
    })
}

// This could be broken by naming an account that's gone, or by removing one that's named.
fn accounts_are_kept(before: State, after: State) -> Bool {
  after.seats.all_changes(before.seats, (key, old_seat, new_seat) => {
    old_seat is not none or new_seat is none or after.names.has(key.1)
  })
    and after.oils.all_changes(before.oils, (_, _, oil) => {
      grower_id = oil?.grower_id else return true
      after.names.has(grower_id)
    })
    and after.names.all_changes(before.names, (user_id, _, name) => {
      name is not none or not after.is_taking_part(user_id)
    })
}

// ## Stages and opening

pub fn check_opening(before: State, after: State, edit tx: Tx) {
  kept_stages =
    tx.keeps_rule("a contest goes through its stages in order", stages_are_in_order(before, after))
  proved require kept_stages

  kept_opening =
    tx.keeps_rule("a tasting opens with all that it needs", opens_when_ready(before, after))
  proved require kept_opening

  kept_glasses =
    tx.keeps_rule("the glasses are fixed once the tasting opens", glasses_are_fixed(before, after))
  proved require kept_glasses
}

fn stages_are_in_order(before: State, after: State) -> Bool {
  after.contests.all_changes(before.contests, (_, old_contest, new_contest) => {
    match (old_contest?.stage, new_contest?.stage) {
      (none, some(:preparing))
        | (some(:preparing), some(:tasting))
        | (some(:tasting), some(:closed)) => true
      (_, none) => true
      (old_stage, new_stage) => old_stage == new_stage
    }
  })
}

fn stage_of(db: State, contest_id: Str) -> Stage? { db.contests.get(contest_id)?.stage }

fn opens_when_ready(before: State, after: State) -> Bool {
  after.contests.all_changes(before.contests, (id, old_contest, new_contest) => {
    if old_contest?.stage != :preparing or new_contest?.stage != :tasting { return true }
    pours = sealed.pours(after, id)
    new_contest?.codes == glasses.serving_order(pours)
      and pours.size >= min_oils
      and pours.any(pour => pour.second is not none)
      and after.seats.count_under(id) >= min_judges
  })
}

// A pour's contest is gone if it's being canceled.
fn glasses_are_fixed(before: State, after: State) -> Bool {
  after.pours.all_changes(before.pours, (key, _, _) => {
    stage_of(after, key.0) is none | some(:preparing)
  })
    and after.flights.all_changes(before.flights, (id, _, _) => {
      stage_of(after, id) is none | some(:preparing)
    })
    and after.contests.all_changes(before.contests, (_, old_contest, new_contest) => {
      (some(was), some(now)) = (old_contest, new_contest) else return true
      was.stage is :preparing or now.codes == was.codes
    })
}

// ## The tasting

pub fn check_tasting(before: State, after: State, edit tx: Tx) {
  kept_own_scores = tx.keeps_rule(
    "a judge marks only their own card, while they hold it",
    only_its_judge_marks(before, after, tx.user_id, before.scores, after.scores)
      and only_its_judge_marks(before, after, tx.user_id, before.flavors, after.flavors),
  )
  proved require kept_own_scores

  kept_hand_ins = tx.keeps_rule(
    "only its judge hands in a card, with every glass scored",
    cards_are_handed_in_full(before, after, tx.user_id),
  )
  proved require kept_hand_ins

  kept_flight_order = tx.keeps_rule(
    "only its judge hands in a flight, in full and in order",
    flights_are_handed_in_order(before, after, tx.user_id),
  )
  proved require kept_flight_order

  kept_serving = tx.keeps_rule(
    "a flight is served once the panel has handed in the one before",
    flights_are_served_in_order(before, after),
  )
  proved require kept_serving

  kept_cards =
    tx.keeps_rule("a card that's been handed in isn't thrown out", cards_are_kept(before, after))
  proved require kept_cards
}

// A mark is removed only along with its contest.
fn only_its_judge_marks<T: Copy + Owned + Equal>(
  before: State,
  after: State,
  user_id: Str,
  old_marks: store.Table<MarkKey, Private<T>>,
  new_marks: store.Table<MarkKey, Private<T>>,
) -> Bool {
  new_marks.all_changes(old_marks, ((contest_id, judge_id, code), _, new_mark) => {
    contest = after.contests.get(contest_id) else return new_mark is none
    progress = before.progress((contest_id, judge_id))
    judge_id == user_id
      and new_mark?.owner == user_id
      and contest.stage is :tasting
      and contest.codes.any(it => it == code)
      and flights.flight_of(before.flights.get(contest_id), code) == progress.flight
      and before.seats.has((contest_id, judge_id))
      and not progress.has_handed_in_flight
  })
}

// Each earlier flight was full when it was handed in, so soundness.stet can show that the card is.
fn cards_are_handed_in_full(before: State, after: State, user_id: Str) -> Bool {
  after.seats.all_changes(before.seats, (key, old_seat, new_seat) => {
    seat = new_seat else return true
    if seat.has_handed_in_card == (old_seat?.has_handed_in_card else false) { return true }
    last = after.flight_count(key.0)
    key.1 == user_id
      and stage_of(after, key.0) == :tasting
      and before.progress(key).flight == last
      and (is_scored(after, key, last) or not seat.has_handed_in_card)
  })
}

// A judge hands in or takes back only the flight that they're at, so they never return to another.
fn flights_are_handed_in_order(before: State, after: State, user_id: Str) -> Bool {
  after.flights_in.all_changes(before.flights_in, (key, _, handed_in) => {
    stage = stage_of(after, key.0) else return handed_in is none
    flight = before.progress(key).flight
    key.1 == user_id
      and stage is :tasting
      and before.seats.has(key)
      and flight != after.flight_count(key.0)
      and (handed_in == flight - 1 or (handed_in == flight and is_scored(after, key, flight)))
  })
}

fn is_scored(db: State, seat: SeatKey, flight: Int) -> Bool {
  contest = db.contests.get(seat.0) else return false
  drawn = db.flights.get(seat.0)
  contest.codes.all(code => {
    flights.flight_of(drawn, code) != flight or db.scores.has((seat.0, seat.1, code))
  })
}

fn flights_are_served_in_order(before: State, after: State) -> Bool {
  after.contests.all_changes(before.contests, (id, old_contest, new_contest) => {
    (was, now) = (old_contest?.latest_flight else 1, new_contest?.latest_flight else return true)
    now == was
      or (old_contest?.stage == :tasting
        and now - 1 == was
        and now <= after.flight_count(id)
        and after.seats.count_under(id) >= min_judges
        and after.awaited_for_flight(id, was).is_empty())
  })
}

fn cards_are_kept(before: State, after: State) -> Bool {
  after.seats.all_changes(before.seats, (key, old_seat, new_seat) => {
    old_seat?.has_handed_in_card != true or new_seat is not none or not after.contests.has(key.0)
  })
}

// ## Closing and canceling

pub fn check_ending(before: State, after: State, edit tx: Tx) {
  kept_closing =
    tx.keeps_rule("a contest closes with every card in", closes_with_every_card(before, after))
  proved require kept_closing

  kept_results =
    tx.keeps_rule("results are saved only at closing", results_come_at_closing(before, after))
  proved require kept_results

  kept_count =
    tx.keeps_rule("a ranking is the count of the cards", ranking_is_the_count(before, after))
  proved require kept_count

  kept_votes = tx.keeps_rule(
    "a judge's saved votes are those that were counted",
    votes_are_as_counted(before, after),
  )
  proved require kept_votes

  kept_closed = tx.keeps_rule("a closed contest never changes", closed_is_final(before, after))
  proved require kept_closed

  kept_canceling =
    tx.keeps_rule("a canceled contest leaves nothing", canceling_leaves_nothing(before, after))
  proved require kept_canceling
}

fn closes_with_every_card(before: State, after: State) -> Bool {
  after.contests.all_changes(before.contests, (id, _, new_contest) => {
    if new_contest?.stage != :closed { return true }
    after.seats.count_under(id) >= min_judges
      and after.awaited_for_card(id).is_empty()
      and after.rankings.has(id)
  })
}

fn results_come_at_closing(before: State, after: State) -> Bool {
  after.rankings.all_changes(before.rankings, (id, _, _) => is_closing(before, after, id))
    and after.feedback.all_changes(before.feedback, (id, _, _) => is_closing(before, after, id))
    and after.counted_votes.all_changes(
      before.counted_votes,
      (key, _, _) => is_closing(before, after, key.0) and after.seats.has(key),
    )
}

fn is_closing(before: State, after: State, id: Str) -> Bool {
  stage_of(before, id) == :tasting and stage_of(after, id) == :closed
}

fn ranking_is_the_count(before: State, after: State) -> Bool {
  after.rankings.all_changes(before.rankings, (id, _, ranking) => {
    stage_of(after, id) != :closed
      or (ranking is some(placings) and audit.is_the_count(after, id, placings))
  })
}

fn votes_are_as_counted(before: State, after: State) -> Bool {
  after.rankings.all_changes(before.rankings, (id, _, _) => {
    stage_of(after, id) != :closed or audit.has_counted_votes(after, id)
  })
}

fn closed_is_final(before: State, after: State) -> Bool {
  after.contests.all_changes(before.contests, (id, _, _) => stage_of(before, id) != :closed)
    and after.oils.all_changes(before.oils, (key, _, _) => stage_of(before, key.0) != :closed)
    and after.seats.all_changes(before.seats, (key, _, _) => stage_of(before, key.0) != :closed)
    and after.flights_in.all_changes(
      before.flights_in,
      (key, _, _) => stage_of(before, key.0) != :closed,
    )
    and after.pours.all_changes(before.pours, (key, _, _) => stage_of(before, key.0) != :closed)
    and after.flights.all_changes(before.flights, (id, _, _) => stage_of(before, id) != :closed)
    and after.scores.all_changes(before.scores, (key, _, _) => stage_of(before, key.0) != :closed)
    and after.flavors.all_changes(before.flavors, (key, _, _) => stage_of(before, key.0) != :closed)
    and after.rankings.all_changes(before.rankings, (id, _, _) => stage_of(before, id) != :closed)
    and after.feedback.all_changes(before.feedback, (id, _, _) => stage_of(before, id) != :closed)
    and after.counted_votes.all_changes(
      before.counted_votes,
      (key, _, _) => stage_of(before, key.0) != :closed,
    )
}

fn canceling_leaves_nothing(before: State, after: State) -> Bool {
  after.contests.all_changes(before.contests, (id, _, new_contest) => {
    new_contest is not none
      or (after.oils.count_under(id) == 0
        and after.seats.count_under(id) == 0
        and after.flights_in.count_under(id) == 0
        and after.pours.count_under(id) == 0
        and not after.flights.has(id)
        and after.scores.count_under(id) == 0
        and after.flavors.count_under(id) == 0)
  })
}
