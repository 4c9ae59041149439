// Proves that no reply depends on a secret that its caller may not know. Each function changes a
// secret, and compares a reply before and after, even if it's a refusal. Nothing calls this file.
// Who is let in on each secret is spelled out here, so that a slip in access.stet can't change it.
import calls { CallError }
import error
import server/backend { User }
import server/private_rows { Private }
import server/store
import ../share/flavors { Flavor }
import ../share/scale { Average, Score, Votes }
import ./access
import ./account
import ./by_hand
import ./closing
import ./consistency
import ./contests
import ./feedback { Noticed }
import ./flights { Flights }
import ./glasses { Code, Pour }
import ./oils
import ./overview
import ./panel
import ./results
import ./scoring
import ./soundness
import ./state { MarkKey, OilKey, SeatKey, State }
import ./tasting
import ./changes

// Every query, with its path under /_calls. secrecy.tests fails if the server has one that isn't
// here.
pub table Query | path: Str {
  list          | "contests/list"
  summary       | "contests/get"
  overview      | "overview/get"
  oils          | "oils/list"
  sheet         | "tasting/pouring_sheet"
  lineup        | "tasting/lineup"
  panel         | "panel/list"
  card          | "scoring/card"
  ranking       | "results/ranking"
  report        | "consistency/mine"
  my_name       | "account/my_name"
  is_steward    | "account/is_steward"
  is_admin      | "account/is_admin"
}

// The proofs cover only the arguments that can get here. So if a query takes another, make that a
// parameter of this function and of each proof.
fn look_alike(one: State, other: State, user: User, query: Query, id: Text) -> ProofOnly<Bool> {
  match query {
    :list => agree(one, other, db => contests.list(user, db))
    :summary => agree(one, other, db => contests.get(user, db, id))
    :overview => agree(one, other, db => overview.get(user, db, id))
    :oils => agree(one, other, db => oils.list(user, db, id))
    :sheet => agree(one, other, db => tasting.pouring_sheet(user, db, id))
    :lineup => agree(one, other, db => tasting.lineup(user, db, id))
    :panel => agree(one, other, db => panel.list(user, db, id))
    :card => agree(one, other, db => scoring.card(user, db, id))
    :ranking => agree(one, other, db => results.ranking(user, db, id))
    :report => agree(one, other, db => consistency.mine(user, db, id))
    :my_name => agree(one, other, db => account.my_name(user, db))
    :is_steward => agree(one, other, _ => account.is_steward(user))
    :is_admin => agree(one, other, _ => account.is_admin(user))
  }
}

fn agree<T>(
  one: State,
  other: State,
  ask: fn(State) -> T fails CallError | error.Error,
) -> ProofOnly<Bool> {
  first = reply(() => ask(one))
  second = reply(() => ask(other))
  proof_only(identical(first, second))
}

type Reply<T> = sent(T) | refused(CallError) | failed(error.Error)

fn reply<T>(call: fn() -> T fails CallError | error.Error) -> Reply<T> {
  value = call() catch e {
    match e {
      CallError(refusal) => return :refused(refusal)
      error.Error(failure) => return :failed(failure)
    }
  }

  :sent(value)
}

// To anyone but its steward, a contest looks the same whatever has been poured.
pub fn pours_are_hidden(
  edit db: State,
  user: User,
  query: Query,
  id: Text,
  other_pours: store.Table<OilKey, Private<Pour>>,
) -> ProofOnly<Bool> fails nothing {
  claim result

  if db.contests.get(id)?.steward_id == user.id { return proof_only(true) }
  before = copy db
  db.pours = copy other_pours
  is_alike = look_alike(before, db, user, query, id)

  // Taking a few queries at a time keeps the search short.
  prove if query is :list | :summary { is_alike }
  prove if query is :overview { is_alike }
  prove if query is :oils | :sheet | :lineup { is_alike }
  is_alike
}

// The steward does see how many glasses a judge has scored, so this changes a score that's there.
pub fn scores_are_hidden(
  edit db: State,
  user: User,
  query: Query,
  id: Text,
  key: MarkKey,
  other: Score,
) -> ProofOnly<Bool> fails nothing {
  claim result

  if key.1 == user.id or not db.scores.has(key) { return proof_only(true) }
  before = copy db
  db.scores.put(key, Private(key.1, other))
  look_alike(before, db, user, query, id)
}

pub fn flavors_are_hidden(
  edit db: State,
  user: User,
  query: Query,
  id: Text,
  key: MarkKey,
  other: List<Flavor>,
) -> ProofOnly<Bool> fails nothing {
  claim result

  if key.1 == user.id { return proof_only(true) }
  before = copy db
  db.flavors.put(key, Private(key.1, other))
  look_alike(before, db, user, query, id)
}

// Once a judge has moved on from a glass, its score and flavors are hidden from them too.
pub fn earlier_marks_are_hidden(
  edit db: State,
  user: User,
  query: Query,
  id: Text,
  key: MarkKey,
  other_score: Score,
  other_flavors: List<Flavor>,
) -> ProofOnly<Bool> fails nothing {
  claim result

  if db.contests.get(key.0)?.stage == :closed or not db.scores.has(key) { return proof_only(true) }
  spec is_secret = changes.is_left_behind(db, key)
  before = copy db
  db.scores.put(key, Private(key.1, other_score))
  db.flavors.put(key, Private(key.1, other_flavors))
  is_alike = look_alike(before, db, user, query, id)
  prove if is_secret and query is :card { is_alike }
  prove if is_secret and query is :overview { is_alike }
  prove if is_secret and query is :report { is_alike }
  proof_only(not is_secret or is_alike)
}

// To a grower or an onlooker, a contest looks the same whatever its flights, or with none.
pub fn flights_are_hidden(
  edit db: State,
  user: User,
  query: Query,
  id: Text,
  other: store.Table<Text, Flights>,
) -> ProofOnly<Bool> fails nothing {
  claim result

  if db.contests.get(id)?.steward_id == user.id or db.seats.has((id, user.id)) {
    return proof_only(true)
  }

  before = copy db
  db.flights = copy other
  is_alike = look_alike(before, db, user, query, id)
  prove if query is :list | :summary { is_alike }
  prove if query is :overview { is_alike }
  prove if query is :oils | :sheet | :lineup | :panel { is_alike }
  prove if query is :card | :report { is_alike }
  is_alike
}

// Until closing, a judge knows how many flights there are and what's in their own. This changes
// the rest.
pub fn other_flights_are_hidden(
  edit db: State,
  user: User,
  query: Query,
  id: Text,
  other_flights: store.Table<Text, Flights>,
) -> ProofOnly<Bool> fails nothing {
  claim result

  contest = db.contests.get(id) else return proof_only(true)
  drawn = db.flights.get(id) else return proof_only(true)
  other = other_flights.get(id) else return proof_only(true)
  if contest.steward_id == user.id or contest.stage is :closed or db.rankings.has(id) {
    return proof_only(true)
  }

  spec at = min((db.flights_in.row((id, user.id)) else 0) + 1, contest.latest_flight)
  spec keeps_own = other.count == drawn.count and every code: Code {
    (other.by_glass.get(code) == at) == (drawn.by_glass.get(code) == at)
  }

  before = copy db
  db.flights = copy other_flights
  prove if keeps_own {
    identical(
      flights.glasses_in(other, contest.codes, at),
      flights.glasses_in(drawn, contest.codes, at),
    )
  } by {
    if keeps_own {
      filter_same(
        contest.codes,
        code => flights.flight_of(other, code) == at,
        code => flights.flight_of(drawn, code) == at,
      )
    }
  }

  prove if keeps_own
      and access.own_glasses(before, user, id) returns a
      and access.own_glasses(db, user, id) returns b {
    identical(a, b)
  }

  is_alike = look_alike(before, db, user, query, id)
  prove if keeps_own and query is :list | :summary { is_alike }
  prove if query is :oils { is_alike }
  prove if query is :sheet { is_alike }
  prove if query is :lineup { is_alike }
  prove if query is :panel { is_alike }
  prove if keeps_own and query is :ranking | :report { is_alike }
  prove if keeps_own and query is :card { is_alike }
  prove if keeps_own and query is :overview { is_alike }
  proof_only(not keeps_own or is_alike)
}

pub fn votes_are_hidden(
  edit db: State,
  user: User,
  query: Query,
  id: Text,
  seat: SeatKey,
  other: Votes,
) -> ProofOnly<Bool> fails nothing {
  claim result

  if seat.1 == user.id { return proof_only(true) }
  before = copy db
  db.counted_votes.put(seat, Private(seat.1, other))
  look_alike(before, db, user, query, id)
}

// A saved score's decimals give away the judges' votes, and on a panel of two so do its whole
// points. This changes one to any other, which on a larger panel has to be nearest to the same
// `points`.
pub fn exact_scores_are_hidden(
  edit db: State,
  user: User,
  query: Query,
  id: Text,
  contest_id: Text,
  position: Size,
  other: Average,
  points: Size,
) -> ProofOnly<Bool> fails nothing {
  claim result

  var ranking = db.rankings.get(contest_id) else return proof_only(true)
  if position >= ranking.size { return proof_only(true) }
  spec is_secret = db.seats.count_in(:under(contest_id)) <= 2
    or (by_hand.is_nearest(points, ranking[position].score) and by_hand.is_nearest(points, other))

  before = copy db
  ranking[position].score = other
  db.rankings.put(contest_id, ranking)

  // What's published stays the same, and a query reads nothing else of a ranking.
  spec was = access.published(before, contest_id)
  spec now = access.published(db, contest_id)
  prove if is_secret and was is some(a) and now is some(b) {
    a.size == b.size and every i in 0..a.size { identical(a[i], b[i]) }
  }

  prove if is_secret {
    every asked: Text {
      identical(access.published(before, asked), access.published(db, asked))
    }
  }

  prove if is_secret {
    every asked: Text {
      if contests.winners(before, asked) returns a and contests.winners(db, asked) returns b {
        identical(a, b)
      }
    }
  }

  is_alike = look_alike(before, db, user, query, id)
  prove if is_secret and query is :list | :summary { is_alike }
  prove if is_secret and query is :overview { is_alike }
  prove if is_secret and query is :ranking | :report { is_alike }
  proof_only(not is_secret or is_alike)
}

// This changes all the feedback, apart from what the user may read as a steward or a grower.
pub fn feedback_is_hidden(
  edit db: State,
  user: User,
  query: Query,
  id: Text,
  other: store.Table<Text, Map<Text, List<Noticed>>>,
) -> ProofOnly<Bool> fails nothing {
  claim result

  spec is_steward = db.contests.row(id)?.steward_id == user.id
  spec keeps_own = every oil_id: Text {
    if is_steward or db.oils.row((id, oil_id))?.grower_id == user.id {
      identical(other.row(id)?.get(oil_id), db.feedback.row(id)?.get(oil_id))
    }
  }

  before = copy db
  db.feedback = copy other
  is_alike = look_alike(before, db, user, query, id)
  prove if keeps_own and query is :list | :summary { is_alike }
  prove if keeps_own and query is :overview { is_alike }
  prove if keeps_own and query is :ranking | :report { is_alike }
  proof_only(not keeps_own or is_alike)
}

// Closing may read every private row. Whether it works, and why not, depends on none of them.
pub fn closing_tells_nothing(
  edit db: State,
  user: User,
  id: Text,
  edit other: State,
) -> ProofOnly<Bool> fails nothing {
  claim result

  other.names = copy db.names
  other.contests = copy db.contests
  other.seats = copy db.seats
  other.flights = copy db.flights
  first = reply(() => closing.close(user, edit db, id))
  second = reply(() => closing.close(user, edit other, id))
  proof_only(identical(first, second))
}
