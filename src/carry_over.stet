// The steps by which rerun.stet fills a new contest, `id`, from a closed one, `last_id`. Each edits
// a single table, for the reason that tables.stet gives.
import server/backend { Tx }
import server/members { Members }
import server/private_rows { Private }
import ../share/varieties { Variety }
import ./glasses
import ./lots { Lots }
import ./sealed
import ./soundness
import ./state { Oil, OilKey, Seat }
import ./tables { differs_only_under, has_none_under, insert_all, Names, Oils, Pours, Seats }

// ## The oils

// The new oils' ids, and the names of those that were left off or lost their account.
pub data Entered { ids: List<Text>, matching: List<Text>, unclaimed: List<Text> }

// A closed contest may hold what an open one mustn't: oils that an earlier release let match, or
// the account of a grower whose invitation has since been withdrawn.
pub fn enter_oils(edit oils: Oils, names: Names, edit tx: Tx, last_id: Text, id: Text) -> Entered {
  proved require id != last_id and has_none_under(oils, id)

  claim oils.has_same_origin(old oils) and differs_only_under(oils, old oils, id)
  claim every oil_id: Text {
    (oils.row((id, oil_id)) is not none) == result.ids.has(oil_id)
  }

  claim has_same_oils(oils, names, last_id, id)
  claim every key: OilKey {
    if key.0 == id and oils.row(key)?.grower_id is some(grower_id) {
      names.row(grower_id) is not none
    }
  }

  claim every a: Text {
    every b: Text {
      if a != b and oils.row((id, a)) is some(oil) {
        oils.row((id, b))?.identity() != oil.identity()
      }
    }
  }

  (kept, matching) = without_matches(oils_in(oils, last_id))
  prove every was in kept {
    any from: Text { oils.row((last_id, from)) == was }
  }

  ids = List.filled_by(kept.size, _ => tx.new_id())
  entries = kept.map(oil => Oil {
    ..oil,
    grower_id: if is_unclaimed(names, oil) { none } else { oil.grower_id },
  })

  prove every i, oil in entries {
    is_carried_over(names, kept[i], oil) and oil.identity() == kept[i].identity()
  }

  insert_all(edit oils, id, ids, entries)
  prove every to: Text {
    if oils.row((id, to)) is some(oil) {
      any i in 0..ids.size { ids[i] == to and entries[i] == oil }
    }
  }

  prove every i, oil in kept { oils.row((id, ids[i]))?.identity() == oil.identity() }
  Entered {
    ids,
    matching,
    unclaimed: kept.filter(oil => is_unclaimed(names, oil)).map(oil => oil.name),
  }
}

fn oils_in(oils: Oils, contest_id: Text) -> List<Oil> {
  claim every oil in result {
    any id: Text { oils.row((contest_id, id)) == oil }
  }

  claim every id: Text {
    if oils.row((contest_id, id)) is some(oil) { result.has(oil) }
  }

  oils.keys_in(:under(contest_id)).map(key => oils.get(key) else panic("each key has a row"))
}

fn is_unclaimed(names: Names, oil: Oil) -> Bool {
  oil.grower_id is some(grower_id) and not names.has(grower_id)
}

// Keeps the first of any oils that match, and also returns the names of the rest.
fn without_matches(oils: [Oil]) -> (List<Oil>, List<Text>) {
  claim every i, one in result.0 {
    every j, other in result.0 { i == j or one.identity() != other.identity() }
  }

  claim every kept in result.0 { oils.has(kept) }
  claim every oil in oils {
    any kept in result.0 { kept.identity() == oil.identity() }
  }

  var kept = List<Oil>(), left_out = List<Text>(), seen = Set<(Text, Variety, Text)>()
  for done, oil in oils {
    invariant every identity: (Text, Variety, Text) {
      seen.has(identity) == any it in kept { it.identity() == identity }
    }

    invariant every i, one in kept {
      every j, other in kept { i == j or one.identity() != other.identity() }
    }

    invariant every it in kept { oils.has(it) }
    invariant every i in 0..done { seen.has(oils[i].identity()) }

    if seen.add(oil.identity()) { kept.push(oil) } else { left_out.push(oil.name) }
  }

  (kept, left_out)
}

// ## The glasses

pub fn pour_oils(
  edit pours: Pours,
  steward_id: Text,
  id: Text,
  oil_ids: [Text],
  glass_count: Int,
  edit drawing: Lots,
) {
  proved require has_none_under(pours, id)

  claim pours.has_same_origin(old pours) and differs_only_under(pours, old pours, id)
  claim every oil_id: Text { (pours.row((id, oil_id)) is not none) == oil_ids.has(oil_id) }
  claim every oil_id: Text {
    if pours.row((id, oil_id)) is some(stored) {
      stored.owner == steward_id and sealed.opened(some(stored))?.oil_id == oil_id
    }
  }

  claim if soundness.glasses_are_apart(old pours) { soundness.glasses_are_apart(pours) }

  poured = glasses.pour_afresh(oil_ids, glass_count, edit drawing)
  insert_all(edit pours, id, oil_ids, poured.map(pour => Private(steward_id, pour)))
}

// ## The panel

// Returns the ids of the judges who are left off.
pub fn seat_judges(edit seats: Seats, accounts: Members, last_id: Text, id: Text) -> List<Text> {
  proved require id != last_id and has_none_under(seats, id)

  claim seats.has_same_origin(old seats) and differs_only_under(seats, old seats, id)
  claim has_same_panel(seats, accounts, last_id, id)

  panel = seats.keys_in(:under(last_id)).map(key => key.1)
  judges = panel.filter(judge_id => accounts.get(judge_id)?.disabled == false)
  prove every judge_id: Text {
    panel.has(judge_id) == (seats.row((last_id, judge_id)) is not none)
  }

  prove every judge_id: Text {
    judges.has(judge_id) == (panel.has(judge_id) and accounts.get(judge_id)?.disabled == false)
  }

  insert_all(edit seats, id, judges, List.filled(judges.size, Seat {}))
  panel.filter(judge_id => not judges.has(judge_id))
}

// ## For the claims

// Each new oil is an old one. Each old one is there, or else one that matches it is.
pub spec fn has_same_oils(oils: Oils, names: Names, last_id: Text, id: Text) -> Bool {
  (every to: Text {
    if oils.row((id, to)) is some(oil) {
      any from: Text {
        oils.row((last_id, from)) is some(was) and is_carried_over(names, was, oil)
      }
    }
  })
    and every from: Text {
      if oils.row((last_id, from)) is some(was) {
        any to: Text { oils.row((id, to))?.identity() == was.identity() }
      }
    }
}

spec fn is_carried_over(names: Names, was: Oil, oil: Oil) -> Bool {
  has_account = was.grower_id is some(grower_id) and names.row(grower_id) is not none
  (oil.name, oil.variety, oil.grower) == (was.name, was.variety, was.grower)
    and oil.grower_id == if has_account { was.grower_id } else { none }
}

// Every judge who isn't disabled is back, holding their card, and nobody else is seated.
pub spec fn has_same_panel(seats: Seats, accounts: Members, last_id: Text, id: Text) -> Bool {
  every judge_id: Text {
    if seats.row((last_id, judge_id)) is not none and accounts.get(judge_id)?.disabled == false {
      seats.row((id, judge_id))?.has_handed_in_card == false
    } else {
      seats.row((id, judge_id)) is none
    }
  }
}
