import random

// The first `repeats` of the oils are poured twice. The codes are as random as the server's.
fn poured(oils: Int, repeats: Int, lot: Int = 0) -> List<Pour> {
  var codes = List.filled_by(900, i => Code(100 + i)), rng = random.new(lot)
  rng.shuffle(edit codes)
  List.filled_by(oils, i => Pour {
    oil_id: "{i}",
    first: codes[2 * i],
    second: if i < repeats { codes[2 * i + 1] } else { none },
  })
}

fn drawn(pours: [Pour], limit: FlightLimit, lot: Int) -> Flights {
  var drawing = lots.lots_of(lot)
  draw(pours, limit, edit drawing)
}

// The oils in each flight, in the order that they're served.
fn served(pours: [Pour], flights: Flights) -> List<List<Text>> {
  var oils = List.filled(flights.count, List<Text>())
  for code, number in flights.by_glass {
    pour = pours.first_where(it => it.codes().has(code)) else panic("nothing is in that glass")
    oils[number - 1].push(pour.oil_id)
  }

  oils
}

fn sizes(oils: Int, repeats: Int, limit: FlightLimit) -> List<Int> {
  pours = poured(oils, repeats)
  served(pours, drawn(pours, limit, 0)).map(flight => Int(flight.size))
}

test "there are as few flights as the limit allows, but at least two, with the larger first" {
  expect sizes(12, 3, 4) == [4, 4, 4, 3]
  expect sizes(12, 3, 6) == [5, 5, 5]
  expect sizes(12, 3, 12) == [8, 7]
  expect sizes(6, 1, 3) == [3, 2, 2]
  expect sizes(450, 450, 12) == List.filled(75, 12)
  expect sizes(450, 450, 3) == List.filled(300, 3)
  expect sizes(0, 0, 3) == [0, 0] and sizes(1, 0, 3) == [1, 0] and sizes(1, 1, 3) == [1, 1]
}

test "where only one way keeps the repeats apart, that's the draw" (lot: Int) {
  (four, three) = (poured(4, 4, lot), poured(3, 2, lot))
  expect served(four, drawn(four, 4, lot)).map(it => it.sorted().join("")) == ["0123", "0123"]
  expect served(three, drawn(three, 12, lot)).map(it => it.sorted().join("")) == ["012", "01"]
}

type Few = Int where 0 <= it <= 25

test "every glass is in one flight, which is within the limit and has no oil twice" (
  once: Few,
  twice: Few,
  limit: FlightLimit,
  lot: Int,
) {
  (pours, total) = (poured(once + twice, twice, lot), once + 2 * twice)
  flights = drawn(pours, limit, lot)
  expect flights.by_glass.keys() == pours.flat_map(pour => pour.codes()).sorted()

  oils = served(pours, flights)
  expect oils.size >= 2 and (oils.size == 2 or (oils.size - 1) * limit < total)
  for i, flight in oils {
    expect Set.of(flight).size == flight.size and flight.size <= limit
    expect oils[..i].all(earlier => 0 <= earlier.size - flight.size <= 1)
  }
}

// Each count is within four standard deviations of its fair share.
test "the draw favors no flight or position for a repeat" {
  var pairs = Map<(Int, Int), Int>(), positions = [0; 5]
  for lot in 0..1000 {
    pours = poured(12, 3, lot)
    oils = served(pours, drawn(pours, 6, lot))
    for repeat in ["0", "1", "2"] {
      numbers = [1, 2, 3].filter(number => oils[number - 1].has(repeat))
      pairs.get_or_insert((numbers[0], numbers[1]), 0) += 1
      for flight in oils {
        if flight.find(repeat) is some(position) { positions[position] += 1 }
      }
    }
  }

  expect pairs.size == 3 and pairs.all((_, times) => 900 <= times <= 1100)
  expect positions.all(times => 1080 <= times <= 1320)
}

// The repeat can be either way round, and any of the three other oils can be in flight 2.
test "with the same glasses, every draw that's allowed is equally likely" {
  pours = poured(4, 1)
  var draws = Map<List<Int>, Int>()
  for lot in 0..3000 {
    draws.get_or_insert(drawn(pours, 3, lot).by_glass.values(), 0) += 1
  }

  expect draws.size == 6 and draws.all((_, times) => 420 <= times <= 580)
}
