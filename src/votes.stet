// How a judge's scores for the repeats earn them one, two or three votes.
import ../share/scale { gap_for_three_votes, gap_for_two_votes, Score, Votes }
import ./by_hand
import ./glasses { Code, Pour }

// One judge's score for each glass. Only a card that has them all is ever counted.
pub type Card = Map<Code, Score>

// `scores` has one for each of `codes`, which is none if that glass hasn't been scored.
pub fn card_of(codes: [Code], scores: [Score?]) -> Card {
  require scores.size == codes.size

  claim if every i in 0..codes.size {
    every j in 0..codes.size { codes[i] != codes[j] or scores[i] == scores[j] }
  } {
    every i, code in codes { result.get(code) == scores[i] }
  }

  var card = Card()
  for i, code in codes {
    invariant every saved, score in card {
      any done in 0..i { codes[done] == saved and scores[done] == score }
    }

    if scores[i] is some(score) { card[code] = score }
  }

  card
}

// How far apart a judge's two scores for an oil are. It's 0 for an oil that was poured once.
pub fn gap(card: Card, pour: Pour) -> Int {
  claim if pour.second is some(other) {
    result == max(card[pour.first], card[other]) - min(card[pour.first], card[other])
  } else {
    result == 0
  }

  second = pour.second else return 0
  (card[pour.first] - card[second]).abs()
}

pub fn total_gap(card: Card, pours: [Pour]) -> Int {
  claim result == by_hand.summed_gap(card, pours)

  pours.sum(pour => gap(card, pour))
}

pub fn repeat_count(pours: [Pour]) -> Size {
  claim result == by_hand.repeats(pours)

  pours.count(pour => pour.second is not none)
}

// A judge's votes depend on their own card alone, so they say nothing about anyone else's. This
// compares totals and not averages, so nothing is rounded.
pub fn earned(card: Card, pours: [Pour]) -> Votes {
  claim result == by_hand.votes_for(card, pours)

  (total, repeats) = (total_gap(card, pours), repeat_count(pours))
  if total <= gap_for_three_votes * repeats { return 3 }
  if total <= gap_for_two_votes * repeats { return 2 }
  1
}

// Every judge has the same repeats, so the smaller total gap is also the smaller average.
pub proof fn more_consistent_never_gets_less(steady: Card, shaky: Card, pours: [Pour]) {
  claim if earned(steady, pours) returns steady_votes and earned(shaky, pours) returns shaky_votes {
    by_hand.summed_gap(steady, pours) > by_hand.summed_gap(shaky, pours)
      or steady_votes >= shaky_votes
  }
}

// Nobody loses a vote for their taste, but only for disagreeing with themselves.
pub proof fn matching_every_repeat_earns_three(card: Card, pours: [Pour]) {
  require every pour in pours {
    if pour.second is some(second) { card.get(pour.first) == card.get(second) }
  }

  claim if earned(card, pours) returns votes { votes == 3 }
}

// A judge can't gain a vote by drifting further on a repeat, whatever they give the other oils.
pub proof fn closer_on_every_repeat_never_gets_less(steady: Card, shaky: Card, pours: [Pour]) {
  require every pour in pours {
    if pour.second is some(second) {
      (by_hand.points(steady, pour.first) - by_hand.points(steady, second)).abs()
        <= (by_hand.points(shaky, pour.first) - by_hand.points(shaky, second)).abs()
    }
  }

  claim if earned(steady, pours) returns steady_votes and earned(shaky, pours) returns shaky_votes {
    steady_votes >= shaky_votes
  }
}
