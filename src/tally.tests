import ../share/scale { Score }
import ./glasses { Code }

// The first oil is in glasses 100 and 101, the second in 102, and the third in 103.
const three_oils: List<Pour> = [
  Pour { oil_id: "a", first: 100, second: 101 },
  Pour { oil_id: "b", first: 102, second: none },
  Pour { oil_id: "c", first: 103, second: none },
]

fn card_of(scores: [Score]) -> Card {
  var card = Map<Code, Score>()
  for i, score in scores { card[100 + i] = score }
  card
}

fn outcome(cards: [Card]) -> List<Text> {
  count(cards, three_oils).map(it => "{it.pour.oil_id} {it.place} {it.score}")
}

test "an oil that's poured twice counts once, at the average of its scores" {
  expect outcome([card_of([12, 15, 14, 13])]) == ["a 2 13.50", "b 1 14.00", "c 3 13.00"]
}

test "one consistent judge outweighs two who aren't" {
  (steady, shaky) = (card_of([10, 10, 16, 12]), card_of([5, 15, 12, 16]))
  expect outcome([copy shaky, steady, shaky]) == ["a 3 10.00", "b 1 14.40", "c 2 13.60"]
}

test "oils that tie share a place, and the next place is skipped" {
  expect outcome([card_of([14, 16, 15, 9])]) == ["a 1 15.00", "b 1 15.00", "c 3 9.00"]
}

// It takes a hundred votes to come this close to a half. The exact score is 12.495.
test "a score that's just under a half isn't rounded up twice" {
  cards = List.filled(33, card_of([12, 13, 0, 0])) + [card_of([10, 14, 0, 0])]
  expect count(cards, three_oils)[0].score.to_int(:half_up) == 12
}

type FourScores = (Score, Score, Score, Score)

fn cards_from(first: FourScores, rest: [FourScores]) -> List<Card> {
  ([first] + rest).map(((a, b, c, d)) => card_of([a, b, c, d]))
}

test "a card with the same score throughout changes no place" (
  first: FourScores,
  rest: List<FourScores>,
  flat: Score,
) {
  cards = cards_from(first, rest)
  with_flat = cards + [card_of([flat, flat, flat, flat])]
  expect count(with_flat, three_oils).map(it => it.place)
    == count(cards, three_oils).map(it => it.place)
}

// The model works as a steward with a pencil might, by copying out each card once for each vote.
test "scores match a plain average in which each vote is a copy of the card" (
  first: FourScores,
  rest: List<FourScores>,
) {
  var copies = List<[F64; 3]>()
  for (a, a_again, b, c) in [first] + rest {
    times = match (a - a_again).abs() {
      0 | 1 => 3
      2 | 3 => 2
      else => 1
    }

    for _ in 0..times { copies.push([F64(a + a_again) / 2.0, F64(b), F64(c)]) }
  }

  for i, placing in count(cards_from(first, rest), three_oils) {
    var sum = 0.0
    for scores in copies { sum += scores[i] }
    expect F64(placing.score.units) == (100.0 * sum / F64(copies.size)).floor()
  }
}
