// The count, which turns the judges' cards into a ranking of the oils.
import ../share/scale { Average }
import ./by_hand
import ./glasses { Pour }
import ./votes { Card }

// An oil's scores are counted in half points, which keeps the average of two of them whole.
fn half_points(card: Card, pour: Pour) -> Int {
  claim if pour.second is some(second) {
    result == card[pour.first] + card[second]
  } else {
    result == 2 * card[pour.first]
  }

  card[pour.first] + card[pour.second else pour.first]
}

// Every oil's total is out of the same number of votes, so totals compare as averages would.
fn total(cards: [Card], pours: [Pour], pour: Pour) -> Int {
  claim result == by_hand.weighted_sum(cards, pours, pour)

  cards.sum(card => votes.earned(card, pours) * half_points(card, pour))
}

// Oils that tie share a place, and the places that follow are skipped, as in 1, 2, 2, 4.
fn place_among(totals: [Int], own: Int) -> Int { 1 + totals.count(other => other > own) }

// `place` goes by the exact score. `score` is finer than anyone may see, and is rounded down, since
// 12.495 would otherwise be saved as 12.50 and shown as 13.
pub data Placing { pour: Pour, place: Int, score: Average }

// Gives each oil's placing, in the order of `pours`.
pub fn count(cards: [Card], pours: [Pour]) -> List<Placing> {
  require not cards.is_empty()

  // Every score and place is the one that a count by hand gives.
  claim by_hand.is_ranking(result, cards, pours)

  // Each oil is placed once, however often it was poured.
  claim result.size == pours.size
  claim every i in 0..pours.size { result[i].pour == pours[i] }

  // A higher total places higher, and equal totals share a place.
  claim every i in 0..pours.size {
    every j in 0..pours.size {
      (result[i].place < result[j].place)
        == (by_hand.weighted_sum(cards, pours, pours[i])
          > by_hand.weighted_sum(cards, pours, pours[j]))
    }
  }

  // Whatever the judges' votes, an oil never loses to one that no judge liked better on average.
  claim every i in 0..pours.size {
    every j in 0..pours.size {
      if by_hand.none_prefers(cards, pours[j], over: pours[i]) {
        result[i].place <= result[j].place
      }
    }
  }

  // The winners are just the oils that no other outscored.
  claim every i in 0..pours.size {
    (result[i].place == 1) == every pour in pours {
      by_hand.weighted_sum(cards, pours, pour) <= by_hand.weighted_sum(cards, pours, pours[i])
    }
  }

  // No oil is saved with a lower score than one that it beat, and tied oils are saved alike.
  claim every a in result {
    every b in result { a.place > b.place or a.score >= b.score }
  }

  all_votes = cards.sum(card => votes.earned(card, pours))
  totals = pours.map(pour => total(cards, pours, pour))
  prove every i in 0..pours.size {
    every j in 0..pours.size {
      if by_hand.none_prefers(cards, pours[j], over: pours[i]) { totals[i] >= totals[j] }
    }
  } by {
    higher_scores_give_a_higher_total(cards, pours, pours[i], pours[j])
  }

  List.filled_by(pours.size, i => Placing {
    pour: pours[i],
    place: place_among(totals, totals[i]),
    score: Average.from_ratio(totals[i], 2 * all_votes, :floor) else panic("it's at most 20"),
  })
}

proof fn higher_scores_give_a_higher_total(cards: [Card], pours: [Pour], a: Pour, b: Pour) {
  require by_hand.none_prefers(cards, b, over: a)

  claim by_hand.weighted_sum(cards, pours, a) >= by_hand.weighted_sum(cards, pours, b)

  if cards.size > 0 {
    higher_scores_give_a_higher_total(cards[..cards.size - 1], pours, a, b)
  }
}
