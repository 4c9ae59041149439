// Two oils are poured twice, and one once.
const pours: List<Pour> = [
  Pour { oil_id: "a", first: 101, second: 102 },
  Pour { oil_id: "b", first: 201, second: none },
  Pour { oil_id: "c", first: 301, second: 302 },
]

// The first repeat is scored higher the second time, and the other lower, so gaps that were allowed
// to cancel would show.
fn card_with_gaps(up: Int, down: Int) -> Card {
  scores: [(Code, Score)] = [(101, 0), (102, up), (201, 7), (301, 20), (302, 20 - down)]
  Map.of(scores, it => it)
}

test "an average gap of up to 1 earns three votes, up to 3 earns two, and more earns one" {
  (up, down, expected) =
    each((0, 0, 3), (1, 1, 3), (0, 2, 3), (1, 2, 2), (3, 3, 2), (6, 0, 2), (3, 4, 1), (20, 20, 1))
  expect earned(card_with_gaps(up, down), pours) == expected
}
