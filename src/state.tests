// These tests break each rule in `State.rules` on purpose. The mutations never do, so nothing else
// would notice if a rule were weakened or removed.

fn contest_at(stage: Stage, steward_id: Str = "salma") -> Contest {
  day = time.Date.parse("2027-03-06") else panic("that's a date")
  Contest { name: "Prize", press: "Press", day, steward_id, stage }
}

// Salma runs the contest "c".
fn state_at(stage: Stage) -> State {
  var sample = State {}
  sample.contests.insert("c", contest_at(stage))
  sample
}

// Returns the name of the first rule that this edit breaks, or "" if it's allowed.
fn broken_by(user_id: Str, before: State, role: Int = 0, make_edit: fn(edit State)) -> Text {
  var after = copy before, tx = saved_state.fake_tx(user_id, Moment.epoch(), role)
  make_edit(edit after)
  saved_state.run_rules(before, after, edit tx)
  if tx.broken_rule is some(rule) { "{rule.text()}" } else { "" }
}

test "only a steward can set someone else's name" {
  expect broken_by("ann", State {}, db => db.names.put("ann", "Ann")) == ""
  expect broken_by("bo", State {}, Role.steward.rank(), db => db.names.put("ann", "Ann")) == ""
  expect broken_by("bo", State {}, db => db.names.put("ann", "Ann"))
    == "only a steward can set someone else's name"
}

test "only its steward runs a contest" {
  (rule, before) = ("only its steward runs a contest", state_at(:preparing))
  expect broken_by("salma", before, db => db.contests.remove("c")) == ""
  expect broken_by("ali", before, db => db.contests.remove("c")) == rule
  expect broken_by("ali", before, db => db.contests.put("d", contest_at(:preparing))) == rule

  handed_over = contest_at(:preparing, "ali")
  expect broken_by(each("salma", "ali"), before, db => db.contests.put("c", handed_over)) == rule
}
