test "the most oils that a contest takes can all be poured twice" {
  var pours = List<Pour>()
  for i in 1..max_oils {
    pours.push(Pour { oil_id: "{i}", first: 99 + i, second: 1000 - i })
  }

  var drawing = lots.lots_of(0), picks = Map<Code, Int>()
  for _ in 0..100 {
    picks.get_or_insert(unused_code(pours, edit drawing), 0) += 1
  }

  expect picks.keys().sorted() == [549, 550] and picks.all((_, times) => 30 <= times <= 70)
}

fn poured_afresh(oils: Int, glass_count: Int, lot: Int) -> List<Pour> {
  var drawing = lots.lots_of(lot)
  pour_afresh(List.filled_by(oils, i => "{i}"), glass_count, edit drawing)
}

type Few = Int where 0 <= it <= 25

test "pouring afresh fills as many glasses as it's asked to, each with its own code" (
  once: Few,
  twice: Few,
  lot: Int,
) {
  pours = poured_afresh(once + twice, once + 2 * twice, lot)
  expect pours.map(pour => pour.oil_id) == List.filled_by(once + twice, i => "{i}")
  expect pours.count(pour => pour.second is not none) == twice
  expect Set.of(serving_order(pours)).size == once + 2 * twice
}

test "pouring afresh can use every code, and pours no oil more than twice" {
  expect serving_order(poured_afresh(450, 900, 0)) == List.filled_by(900, i => Code(100 + i))
  expect serving_order(poured_afresh(3, 8, 0)).size == 6
}

// Each count is within four standard deviations of its fair share.
test "pouring afresh favors no oils as the repeats, and no place in the serving order" {
  var repeats = Map<List<Text>, Int>(), places = Map<(Text, Int), Int>()
  for lot in 0..600 {
    pours = poured_afresh(4, 6, lot)
    twice = pours.filter(pour => pour.second is not none).map(pour => pour.oil_id)
    repeats.get_or_insert(twice, 0) += 1
    for place, code in serving_order(pours) {
      pour = pours.first_where(it => it.codes().has(code)) else panic("nothing is in that glass")
      places.get_or_insert((pour.oil_id, place), 0) += 1
    }
  }

  expect repeats.size == 6 and repeats.all((_, times) => 64 <= times <= 136)
  expect places.size == 24 and places.all((_, times) => 108 <= times <= 192)
}
