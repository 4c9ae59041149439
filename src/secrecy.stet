// Proves that no reply depends on a secret that its caller may not know. Each function changes a
// secret, and compares a reply before and after, even if it's a refusal. Nothing calls this file.
// Who is let in on each secret is spelled out here, so that a slip in access.stet can't change it.
import calls { CallError }
import error
import server/backend { User }
import server/private_rows { Private }
import server/store
import ../share/flavors { Flavor }
import ../share/scale { Average, Score, Votes }
import ./access
import ./account
import ./by_hand
import ./closing
import ./consistency
import ./contests
import ./feedback { Noticed }
import ./glasses { Pour }
import ./oils
import ./overview
import ./panel
import ./results
import ./scoring
import ./state { MarkKey, OilKey, SeatKey, State }
import ./tasting

// Every query, with its path under /_calls. secrecy.tests fails if the server has one that isn't
// here.
pub table Query | path: Str {
  list          | "contests/list"
  summary       | "contests/get"
  overview      | "overview/get"
  oils          | "oils/list"
  sheet         | "tasting/pouring_sheet"
  lineup        | "tasting/lineup"
  panel         | "panel/list"
  card          | "scoring/card"
  ranking       | "results/ranking"
  report        | "consistency/mine"
  my_name       | "account/my_name"
  is_steward    | "account/is_steward"
  is_admin      | "account/is_admin"
}

// The proofs cover only the arguments that can get here. So if a query takes another, make that a
// parameter of this function and of each proof.
fn look_alike(one: State, other: State, user: User, query: Query, id: Text) -> ProofOnly<Bool> {
  match query {
    :list => agree(one, other, db => contests.list(user, db))
    :summary => agree(one, other, db => contests.get(user, db, id))
    :overview => agree(one, other, db => overview.get(user, db, id))
    :oils => agree(one, other, db => oils.list(user, db, id))
    :sheet => agree(one, other, db => tasting.pouring_sheet(user, db, id))
    :lineup => agree(one, other, db => tasting.lineup(user, db, id))
    :panel => agree(one, other, db => panel.list(user, db, id))
    :card => agree(one, other, db => scoring.card(user, db, id))
    :ranking => agree(one, other, db => results.ranking(user, db, id))
    :report => agree(one, other, db => consistency.mine(user, db, id))
    :my_name => agree(one, other, db => account.my_name(user, db))
    :is_steward => agree(one, other, _ => account.is_steward(user))
    :is_admin => agree(one, other, _ => account.is_admin(user))
  }
}

fn agree<T>(
  one: State,
  other: State,
  ask: fn(State) -> T fails CallError | error.Error,
) -> ProofOnly<Bool> {
  first = reply(() => ask(one))
  second = reply(() => ask(other))
  proof_only(identical(first, second))
}

type Reply<T> = sent(T) | refused(CallError) | failed(error.Error)

fn reply<T>(call: fn() -> T fails CallError | error.Error) -> Reply<T> {
  value = call() catch e {
    match e {
      CallError(refusal) => return :refused(refusal)
      error.Error(failure) => return :failed(failure)
    }
  }

  :sent(value)
}

// To anyone but its steward, a contest looks the same whatever has been poured.
pub fn pours_are_hidden(
  edit db: State,
  user: User,
  query: Query,
  id: Text,
  other_pours: store.Table<OilKey, Private<Pour>>,
) -> ProofOnly<Bool> fails nothing {
  claim result

  if db.contests.get(id)?.steward_id == user.id { return proof_only(true) }
  before = copy db
  db.pours = copy other_pours
  is_alike = look_alike(before, db, user, query, id)

  // Taking a few queries at a time keeps the search short.
  prove if query is :list | :summary { is_alike }
  prove if query is :overview { is_alike }
  prove if query is :oils | :sheet | :lineup { is_alike }
  is_alike
}

// The steward does see how many glasses a judge has scored, so this changes a score that's there.
pub fn scores_are_hidden(
  edit db: State,
  user: User,
  query: Query,
  id: Text,
  key: MarkKey,
  other: Score,
) -> ProofOnly<Bool> fails nothing {
  claim result

  if key.1 == user.id or not db.scores.has(key) { return proof_only(true) }
  before = copy db
  db.scores.put(key, Private(key.1, other))
  look_alike(before, db, user, query, id)
}

pub fn flavors_are_hidden(
  edit db: State,
  user: User,
  query: Query,
  id: Text,
  key: MarkKey,
  other: List<Flavor>,
) -> ProofOnly<Bool> fails nothing {
  claim result

  if key.1 == user.id { return proof_only(true) }
  before = copy db
  db.flavors.put(key, Private(key.1, other))
  look_alike(before, db, user, query, id)
}

pub fn votes_are_hidden(
  edit db: State,
  user: User,
  query: Query,
  id: Text,
  seat: SeatKey,
  other: Votes,
) -> ProofOnly<Bool> fails nothing {
  claim result

  if seat.1 == user.id { return proof_only(true) }
  before = copy db
  db.counted_votes.put(seat, Private(seat.1, other))
  look_alike(before, db, user, query, id)
}

// A saved score's decimals give away the judges' votes, and on a panel of two so do its whole
// points. This changes one to any other, which on a larger panel has to be nearest to the same
// `points`.
pub fn exact_scores_are_hidden(
  edit db: State,
  user: User,
  query: Query,
  id: Text,
  contest_id: Text,
  position: Size,
  other: Average,
  points: Size,
) -> ProofOnly<Bool> fails nothing {
  claim result

  var ranking = db.rankings.get(contest_id) else return proof_only(true)
  if position >= ranking.size { return proof_only(true) }
  spec is_secret = db.seats.count_in(:under(contest_id)) <= 2
    or (by_hand.is_nearest(points, ranking[position].score) and by_hand.is_nearest(points, other))

  before = copy db
  ranking[position].score = other
  db.rankings.put(contest_id, ranking)

  // What's published stays the same, and a query reads nothing else of a ranking.
  spec was = access.published(before, contest_id)
  spec now = access.published(db, contest_id)
  prove if is_secret and was is some(a) and now is some(b) {
    a.size == b.size and every i in 0..a.size { identical(a[i], b[i]) }
  }

  prove if is_secret {
    every asked: Text {
      identical(access.published(before, asked), access.published(db, asked))
    }
  }

  prove if is_secret {
    every asked: Text {
      if contests.winners(before, asked) returns a and contests.winners(db, asked) returns b {
        identical(a, b)
      }
    }
  }

  is_alike = look_alike(before, db, user, query, id)
  prove if is_secret and query is :list | :summary { is_alike }
  prove if is_secret and query is :overview { is_alike }
  prove if is_secret and query is :ranking | :report { is_alike }
  proof_only(not is_secret or is_alike)
}

// This changes all the feedback, apart from what the user may read as a steward or a grower.
pub fn feedback_is_hidden(
  edit db: State,
  user: User,
  query: Query,
  id: Text,
  other: store.Table<Text, Map<Text, List<Noticed>>>,
) -> ProofOnly<Bool> fails nothing {
  claim result

  spec is_steward = db.contests.row(id)?.steward_id == user.id
  spec keeps_own = every oil_id: Text {
    if is_steward or db.oils.row((id, oil_id))?.grower_id == user.id {
      identical(other.row(id)?.get(oil_id), db.feedback.row(id)?.get(oil_id))
    }
  }

  before = copy db
  db.feedback = copy other
  is_alike = look_alike(before, db, user, query, id)
  prove if keeps_own and query is :list | :summary { is_alike }
  prove if keeps_own and query is :overview { is_alike }
  prove if keeps_own and query is :ranking | :report { is_alike }
  proof_only(not keeps_own or is_alike)
}

// Closing may read every private row. Whether it works, and why not, depends on none of them.
pub fn closing_tells_nothing(
  edit db: State,
  user: User,
  id: Text,
  edit other: State,
) -> ProofOnly<Bool> fails nothing {
  claim result

  other.names = copy db.names
  other.contests = copy db.contests
  other.seats = copy db.seats
  other.flights = copy db.flights
  first = reply(() => closing.close(user, edit db, id))
  second = reply(() => closing.close(user, edit other, id))
  proof_only(identical(first, second))
}
