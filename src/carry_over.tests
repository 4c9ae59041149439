import server/saved_state
import ./saved_rows { contest_at }
import ./state { State }

// No scene can save such oils, so this calls the steps and the rules directly.
test "oils that an earlier release let match are entered once, in as many glasses as can be" {
  (glass_count, expected) = each((5, 5), (6, 6), (8, 6))
  var before = State {}
  before.contests.put("last", contest_at(:closed))
  for i, name in ["Amber", "Baraka", " AMBER", "Chams"] {
    before.oils.put(("last", "{i}"), Oil {
      name,
      variety: :blend,
      grower: "Habib",
      grower_id: none,
    })
  }

  var db = copy before, tx = saved_state.fake_tx("salma", Moment.epoch())
  db.contests.put("new", contest_at(:preparing))
  entered = enter_oils(edit db.oils, db.names, edit tx, "last", "new")
  var drawing = Lots(lots.new_seed())
  pour_oils(edit db.pours, "salma", "new", entered.ids, glass_count, edit drawing)
  saved_state.run_rules(before, db, edit tx)
  pours = sealed.pours(db, "new")
  expect tx.broken_rule is none and entered.matching == [" AMBER"]
  expect pours.map(pour => db.oil_in("new", pour).name) == ["Amber", "Baraka", "Chams"]
  expect glasses.serving_order(pours).size == expected
}
