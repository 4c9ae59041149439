// Compares the count of a saved contest with a plain model, among rows that mustn't be counted.
import ../share/flavors { Flavor }
import ../share/scale { Score }
import ./state { Seat }

// What each of four people gave one glass. The last of them has been excused.
type GlassScores = (Score, Score, Score, Score)

data Sample { first: GlassScores, second: GlassScores? }
type Samples = List<Sample> where 1 <= it.size <= 6

const people: List<Text> = ["ali", "alia", "bechir", "excused"]

fn given_by(person: Int, scores: GlassScores) -> Score {
  [scores.0, scores.1, scores.2, scores.3][person]
}

fn add_contest(edit db: State, id: Str, samples: [Sample]) {
  for judge_id in people[..3] {
    db.seats.put((id, judge_id), Seat { has_handed_in_card: true })
  }

  for i, sample in samples {
    // The second glasses count down, so that the lowest and the highest code are both used.
    pour = Pour { oil_id: "{i}", first: 100 + i, second: sample.second.map(_ => Code(999 - i)) }
    db.pours.put((id, pour.oil_id), Private("salma", pour))
    for person, judge_id in people {
      db.scores.put((id, judge_id, 100 + i), Private(judge_id, given_by(person, sample.first)))
      second = sample.second else continue
      db.scores.put((id, judge_id, 999 - i), Private(judge_id, given_by(person, second)))
    }
  }
}

fn model_votes(person: Int, samples: [Sample]) -> Int {
  gaps =
    samples.filter_map(it => (given_by(person, it.first) - given_by(person, try it.second)).abs())
  average = if gaps.is_empty() { 0.0 } else { F64(gaps.sum()) / F64(gaps.size) }
  if average <= 1.0 { 3 } else if average <= 3.0 { 2 } else { 1 }
}

// Each vote is a copy of the judge's card. Halves add up exactly, so the oils that tie are equal.
fn model_score(sample: Sample, samples: [Sample]) -> F64 {
  var sum = 0.0, copies = 0.0
  for person in 0..3 {
    for _ in 0..model_votes(person, samples) {
      sum += F64(given_by(person, sample.first) + given_by(person, sample.second else sample.first))
        / 2.0
      copies += 1.0
    }
  }

  sum / copies
}

test "a contest is counted from its own pours, and its seated judges' own cards" (
  samples: Samples,
  others: Samples,
) {
  var db = State {}
  for id in ["b", "c2"] { add_contest(edit db, id, others) }
  add_contest(edit db, "c", samples)

  (ranking, scores) = (count(db, "c"), samples.map(it => model_score(it, samples)))
  expect ranking.map(it => it.pour.first) == List.filled_by(samples.size, i => Code(100 + i))
  expect ranking.map(it => it.place) == scores.map(own => 1 + scores.count(other => other > own))
  for i, placing in ranking {
    expect F64(placing.score.units) == (100.0 * scores[i] + 0.000001).floor()
  }
}

// Each is a contest, someone who tasted in it, a glass and what they noticed there.
const notes: List<(Text, Text, Int, Flavor)> = [
  ("c", "ali", 100, :musty),
  ("c", "ali", 999, :musty),
  ("c", "alia", 999, :musty),
  ("c", "bechir", 999, :grass),
  ("c", "bechir", 101, :rancid),
  ("c", "excused", 102, :fusty),
  ("c2", "ali", 102, :winey),
]

test "an oil's feedback is what its contest's seated judges noticed in its own glasses" {
  var db = State {}
  (once, twice) = (
    Sample { first: (1, 1, 1, 1), second: none },
    Sample { first: (1, 1, 1, 1), second: (1, 1, 1, 1) },
  )
  for id in ["c", "c2"] { add_contest(edit db, id, [twice, once, once]) }
  for (id, judge_id, code, flavor) in notes {
    db.flavors.put((id, judge_id, code), Private(judge_id, [flavor]))
  }

  by_oil = feedback_by_oil(db, "c")
  expect by_oil.size == 3 and by_oil["2"].is_empty()
  expect by_oil["0"]
    == [Noticed { flavor: :musty, judges: 2 }, Noticed { flavor: :grass, judges: 1 }]
  expect by_oil["1"] == [Noticed { flavor: :rancid, judges: 1 }]
}
