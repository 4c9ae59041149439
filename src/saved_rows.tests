// Contests that are built by hand, row by row, for what no scene can save: a change that breaks a
// rule, an earlier release's data, or hundreds of repeats. Each is the contest "c".
import time
import server/private_rows { Private }
import ../share/names { Name }
import ../share/scale { FlightLimit, Score, Votes }
import ./flights { Flights }
import ./glasses { Code, Pour }
import ./sealed
import ./state { Contest, Oil, Seat, Stage, State }

pub fn contest_at(stage: Stage, steward_id: Str = "salma") -> Contest {
  day = time.Date.parse("2027-03-06") else panic("that's a date")
  Contest {
    name: "Prize",
    press: "Press",
    day,
    steward_id,
    stage,
    codes: if stage is :preparing { [] } else { [100, 101, 102] },
  }
}

// Salma runs the contest "c". Its oil "a" is in glasses 100 and 101, and Habib's oil "b" is in
// 102. Ali and Bechir are the judges.
pub fn state_at(stage: Stage) -> State {
  var sample = State {}
  for id in ["salma", "ali", "bechir", "cyrine", "habib"] { sample.names.insert(id, id) }
  sample.contests.insert("c", contest_at(stage))
  add_oil(edit sample, Pour { oil_id: "a", first: 100, second: 101 })
  add_oil(edit sample, Pour { oil_id: "b", first: 102, second: none })
  sample.oils.put(("c", "b"), oil_of("habib", name: "Oil b"))
  for judge_id in ["ali", "bechir"] { sample.seats.put(("c", judge_id), Seat {}) }
  sample
}

pub fn oil_of(grower_id: Text?, name: Name = "Oil") -> Oil {
  Oil { name, variety: :blend, grower: "Ali", grower_id }
}

pub fn add_oil(edit db: State, pour: Pour, owner: Str = "salma") {
  db.oils.put(("c", pour.oil_id), oil_of(none, name: "Oil {pour.oil_id}"))
  db.pours.put(("c", pour.oil_id), Private(owner, pour))
}

// These are the flights of glasses 100, 101 and 102.
pub fn flights_of(numbers: [Int], limit: FlightLimit = 3) -> Flights {
  var by_glass = Map<Code, Int>()
  for i, number in numbers { by_glass[100 + i] = number }
  Flights { limit, count: 2, by_glass }
}

pub fn mark(edit db: State, judge_id: Str, code: Int, owner: Str? = none) {
  db.scores.put(("c", judge_id, code), Private(owner else judge_id, 12))
}

pub fn hand_in(edit db: State, judge_id: Str) {
  db.seats.put(("c", judge_id), Seat { has_handed_in_card: true })
}

// Both judges have scored every glass, and Bechir has handed in.
pub fn scored_state(stage: Stage = :tasting) -> State {
  var sample = state_at(stage)
  for judge_id in ["ali", "bechir"] {
    for code in 100..=102 { mark(edit sample, judge_id, code) }
  }

  hand_in(edit sample, "bechir")
  sample
}

pub fn all_handed_in() -> State {
  var sample = scored_state()
  hand_in(edit sample, "ali")
  sample
}

// `votes` has one for each seat. In the samples above, both judges have matched their repeat.
pub fn close(edit db: State, votes: [Votes] = [3, 3]) {
  for i, seat in db.seats.keys_in(:under("c")) {
    db.counted_votes.put(seat, Private(seat.1, votes[i]))
  }

  db.rankings.put("c", sealed.count(db, "c"))
  _ = db.contests.update("c", contest => { contest.stage = :closed })
}

// Each oil is named after its id. The glasses are numbered from 100, and the cards have Ali's
// scores for them in that order, and then any of Bechir's and Dorra's.
pub fn closed_with(pours: [Pour], cards: [List<Score>]) -> State {
  var db = State {}
  db.contests.put("c", Contest { ..contest_at(:tasting), codes: glasses.serving_order(pours) })
  for pour in pours {
    db.oils.put(("c", pour.oil_id), oil_of(none, name: pour.oil_id))
    db.pours.put(("c", pour.oil_id), Private("salma", pour))
  }

  for judge, card in cards {
    judge_id = ["ali", "bechir", "dorra"][judge]
    hand_in(edit db, judge_id)
    for i, score in card {
      db.scores.put(("c", judge_id, 100 + i), Private(judge_id, score))
    }
  }

  close(edit db, votes: sealed.panel_votes(db, "c"))
  db
}
