// The steward's register of oils, and the choice of which to pour twice.
import calls { Edit, Seen }
import server/backend { After, Tx, User }
import server/private_rows { Private }
import ../share/names { check_new_name, Name }
import ../share/varieties { Variety }
import ./access
import ./account
import ./glasses { Code, max_oils, Pour }
import ./lots { Lots, Seed }
import ./sealed
import ./soundness
import ./state { Oil, OilKey, State }
import ./tasting
import ./changes

pub data Entry { name: Name, variety: Variety = :chemlali, grower: Name, grower_id: Text? }
pub data Registered { key id: Text, entry: Entry, codes: List<Code> }

fn Entry.new(oil: Oil) -> Entry {
  Entry { name: oil.name, variety: oil.variety, grower: oil.grower, grower_id: oil.grower_id }
}

fn Entry.to_oil(self) -> Oil {
  Oil { name: @name, variety: @variety, grower: @grower, grower_id: @grower_id }
}

fn registered(db: State, contest_id: Str, pour: Pour) -> Registered {
  Registered { id: pour.oil_id, entry: Entry(db.oil_in(contest_id, pour)), codes: pour.codes() }
}

fn find_pour(pours: [Pour], id: Str) -> Pour {
  pours.first_where(pour => pour.oil_id == id) else fail withdrawn()
}

fn withdrawn() -> calls.CallError { calls.not_found("That oil has been withdrawn.") }

fn check_names(entry: Entry, saved: Oil? = none) {
  check_new_name(entry.name, "name", saved: saved?.name)
  check_new_name(entry.grower, "grower", saved: saved?.grower)
}

fn check_grower(db: State, contest_id: Str, entry: Entry) {
  id = entry.grower_id else return
  account.check_exists(db, id)
  if db.seats.has((contest_id, id)) {
    fail calls.invalid("They're on the panel, so they can't have an oil in this contest.")
  }
}

// An oil that was saved with a match can still be corrected, so long as that makes no new one.
fn check_no_new_match(db: State, key: OilKey, oil: Oil) {
  if db.oils.get(key)?.identity() != oil.identity() and db.has_match(key, oil) {
    fail calls.invalid(
      "This oil is already entered. A different oil needs a different name.",
      field: "name",
    )
  }
}

// The oils come in the order that they were registered.
export query list(user: User, db: State, contest_id: Text) -> List<Registered> {
  access.pours(db, user, contest_id).map(pour => registered(db, contest_id, pour))
}

// A transaction can't draw random numbers, so this draws a seed and leaves the rest to `save`.
export mutation register(_user: User, contest_id: Text, entry: Entry) -> After<Registration, Text> {
  After(Registration { contest_id, entry, seed: lots.new_seed() })
}

data Registration { contest_id: Text, entry: Entry, seed: Seed }

Registration is backend.Change {
  fn save(self, user: User, edit db: State, edit tx: Tx) -> Text {
    claim if soundness.is_sound(old db) { soundness.glasses_are_apart(db.pours) }
    claim if soundness.is_sound(old db) and succeeds { changes.keeps_draws(old db, db) }

    _ = access.while_preparing(db, user, @contest_id)
    pours = access.pours(db, user, @contest_id)
    if pours.size >= max_oils {
      fail calls.invalid("There are no glass codes left for more oils.")
    }

    check_names(@entry)
    check_grower(db, @contest_id, @entry)

    id = tx.new_id()
    check_no_new_match(db, (@contest_id, id), @entry.to_oil())
    var drawing = Lots(@seed)
    pour = Pour { oil_id: id, first: glasses.unused_code(pours, edit drawing), second: none }
    prove soundness.is_unused(db.pours, @contest_id, pour.first)
    db.oils.insert((@contest_id, id), @entry.to_oil())
    db.pours.insert((@contest_id, id), Private(user.id, pour))
    tasting.draw_again(user, edit db, @contest_id, edit drawing)
    id
  }
}

// An argument that's called `id` is logged, and which oil this is has to stay secret.
export mutation set_repeat(
  _user: User,
  contest_id: Text,
  oil_id: Text,
  is_repeat: Bool,
) -> After<RepeatChoice, ()> {
  After(RepeatChoice { contest_id, oil_id, is_repeat, seed: lots.new_seed() })
}

data RepeatChoice { contest_id: Text, oil_id: Text, is_repeat: Bool, seed: Seed }

RepeatChoice is backend.Change {
  fn save(self, user: User, edit db: State, edit _tx: Tx) {
    claim if soundness.is_sound(old db) { soundness.glasses_are_apart(db.pours) }
    claim if soundness.is_sound(old db) and succeeds { changes.keeps_draws(old db, db) }

    _ = access.while_preparing(db, user, @contest_id)
    if not db.oils.has((@contest_id, @oil_id)) { fail withdrawn() }
    pours = access.pours(db, user, @contest_id)
    pour = find_pour(pours, @oil_id)

    prove if soundness.is_sound(db) { sealed.opened(db.pours.row((@contest_id, @oil_id))) == pour }

    // The glasses may be labeled already, so choosing the same again keeps the codes and flights.
    if @is_repeat == (pour.second is not none) { return }
    var drawing = Lots(@seed)
    second: Code? = if @is_repeat { glasses.unused_code(pours, edit drawing) } else { none }
    prove if second is some(code) { soundness.is_unused(db.pours, @contest_id, code) }
    db.pours.put((@contest_id, @oil_id), Private(user.id, Pour { ..pour, second }))
    prove if soundness.is_sound(old db) {
      db.pours.row((@contest_id, @oil_id)) != (old db).pours.row((@contest_id, @oil_id))
    }

    tasting.draw_again(user, edit db, @contest_id, edit drawing)
  }
}

// A misspelled name can still be put right during the tasting.
export mutation correct(
  user: User,
  edit db: State,
  contest_id: Text,
  id: Text,
  change: Edit<Entry>,
) -> Entry {
  _ = access.until_closed(db, user, contest_id)
  saved = db.oils.get((contest_id, id)) else fail withdrawn()
  entry = change.over(Entry(saved))
  check_names(entry, saved: saved)
  check_grower(db, contest_id, entry)
  check_no_new_match(db, (contest_id, id), entry.to_oil())
  db.oils.put((contest_id, id), entry.to_oil())
  entry
}

export mutation withdraw(
  _user: User,
  contest_id: Text,
  seen: Seen<Registered>,
) -> After<Withdrawal, ()> {
  After(Withdrawal { contest_id, seen, seed: lots.new_seed() })
}

data Withdrawal { contest_id: Text, seen: Seen<Registered>, seed: Seed }

Withdrawal is backend.Change {
  fn save(self, user: User, edit db: State, edit _tx: Tx) {
    claim if soundness.is_sound(old db) and succeeds { changes.keeps_draws(old db, db) }

    id = @seen.value.id
    _ = access.while_preparing(db, user, @contest_id)
    @seen.check_unchanged(
      registered(db, @contest_id, find_pour(access.pours(db, user, @contest_id), id))
    )
    prove if soundness.is_sound(db) { db.pours.row((@contest_id, id)) is not none }
    db.oils.remove((@contest_id, id))
    db.pours.remove((@contest_id, id))
    var drawing = Lots(@seed)
    tasting.draw_again(user, edit db, @contest_id, edit drawing)
  }
}
