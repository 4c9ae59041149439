// Rules 12 to 15 of NOTES.md, as a steward would work them out with a pencil. The claims in
// votes.stet, tally.stet and consistency.stet compare the real count with this, so it mustn't use
// their functions, or the numbers in share/scale.stet. It's never run.
import ../share/scale { Average }
import ./glasses { Code, Pour }
import ./tally { Placing }
import ./votes { Card }

// The real count panics at a glass that has no score, so the 0 is never counted.
pub spec fn points(card: Card, code: Code) -> Int { card.get(code) else 0 }

// ## A judge's votes

pub spec fn repeats(pours: [Pour]) -> Int { pours.count(pour => pour.second is not none) }

// How far apart the judge's two scores are, added up over every oil that was poured twice.
pub spec fn summed_gap(card: Card, pours: [Pour]) -> Int {
  pours.sum(pour => if pour.second is some(second) {
    max(points(card, pour.first), points(card, second))
      - min(points(card, pour.first), points(card, second))
  } else {
    0
  })
}

// An average gap of up to 1 point earns three votes, up to 3 earns two, and more earns one.
pub spec fn votes_for(card: Card, pours: [Pour]) -> Int {
  (gap, count) = (summed_gap(card, pours), repeats(pours))
  if gap > 3 * count { 1 } else if gap > count { 2 } else { 3 }
}

// The votes that a judge would expect, from reading this gap in their report.
pub spec fn votes_for_shown(gap: Average) -> Int {
  if gap.units <= 100 { 3 } else if gap.units <= 300 { 2 } else { 1 }
}

// ## An oil's score

// Twice the average of the judge's scores for the oil, so that it's a whole number.
pub spec fn doubled_average(card: Card, pour: Pour) -> Int {
  match pour.second {
    some(second) => points(card, pour.first) + points(card, second)
    none => 2 * points(card, pour.first)
  }
}

pub spec fn none_prefers(cards: [Card], pour: Pour, over: Pour) -> Bool {
  every card in cards { doubled_average(card, pour) <= doubled_average(card, over) }
}

// An oil's exact score is `weighted_sum` divided by twice `all_votes`.
pub spec fn weighted_sum(cards: [Card], pours: [Pour], pour: Pour) -> Int {
  cards.sum(card => votes_for(card, pours) * doubled_average(card, pour))
}

pub spec fn all_votes(cards: [Card], pours: [Pour]) -> Int {
  cards.sum(card => votes_for(card, pours))
}

// Whether `shown` is `sum / count` to the nearest hundredth, with a half rounded up.
pub spec fn is_rounded(shown: Average, sum: Int, count: Int) -> Bool {
  (2 * shown.units - 1) * count <= 200 * sum < (2 * shown.units + 1) * count
}

// A gap is rounded in that way, except that one over 1 is at least 1.01, and one over 3 is at least
// 3.01.
pub spec fn is_shown_gap(shown: Average, sum: Int, count: Int) -> Bool {
  if 100 * count < 100 * sum < 101 * count { return shown.units == 101 }
  if 300 * count < 100 * sum < 301 * count { return shown.units == 301 }
  is_rounded(shown, sum, count)
}

// Whether `saved` is `sum / count`, cut off after its hundredths.
pub spec fn is_rounded_down(saved: Average, sum: Int, count: Int) -> Bool {
  saved.units * count <= 100 * sum < (saved.units + 1) * count
}

// Whether `points` is `score` to the nearest whole point, with a half rounded up.
pub spec fn is_nearest(points: Int, score: Average) -> Bool {
  score >= 0 and 100 * points - 50 <= score.units < 100 * points + 50
}

// The whole points that are shown come from the saved score, and are those of the exact one.
pub proof fn rounds_as_the_exact_score_does(saved: Average, sum: Int, count: Int, points: Int) {
  require is_rounded_down(saved, sum, count), is_nearest(points, saved)

  claim (2 * points - 1) * count <= 2 * sum < (2 * points + 1) * count
}

// ## The ranking

// Each oil is there once, with its score. Its place is one more than the oils that scored higher.
pub spec fn is_ranking(ranking: [Placing], cards: [Card], pours: [Pour]) -> Bool {
  ranking.size == pours.size and every i, placing in ranking {
    own = weighted_sum(cards, pours, pours[i])
    placing.pour == pours[i]
      and placing.place == 1 + pours.count(other => weighted_sum(cards, pours, other) > own)
      and is_rounded_down(placing.score, own, 2 * all_votes(cards, pours))
  }
}
