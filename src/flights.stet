// How the glasses are shared out among flights, with a repeat's two glasses apart.
import ../share/scale { FlightLimit }
import ./glasses { Code, Pour }
import ./lots { Lots }

pub type FlightNumber = Size where it >= 1

// `by_glass` has each glass's flight, from 1 to `count`. It's in the order of the codes, since any
// other order could show which of them hold one oil.
pub data Flights { limit: FlightLimit, count: Int, by_glass: Map<Code, Int> } where count >= 2

// Each of the oil's glasses is in a flight, and a repeat's two are in different ones.
pub fn Flights.suit(self, pour: Pour) -> Bool {
  first = @by_glass.get(pour.first) else return false
  if not 1 <= first <= @count { return false }
  second_code = pour.second else return true
  @by_glass.get(second_code) is some(second) and 1 <= second <= @count and second != first
}

// Where a contest has no Flights, it's one sitting, which is tasted as if it were a single flight.
pub fn flight_of(flights: Flights?, code: Code) -> Int? {
  if flights is some(drawn) { drawn.by_glass.get(code) } else { 1 }
}

pub fn glasses_in(flights: Flights?, codes: [Code], number: Int) -> List<Code> {
  codes.filter(code => flight_of(flights, code) == number)
}

// This shuffles until no repeat shares a flight, so every draw that's allowed is equally likely. At
// worst, with a limit of 12 and every oil poured twice, about one shuffle in 750 will do.
pub fn draw(pours: [Pour], limit: FlightLimit, edit drawing: Lots) -> Flights {
  // There are as few flights as the limit allows, but at least two.
  spec total = glasses.serving_order(pours).size
  claim result.limit == limit and result.count * limit >= total
  claim result.count == 2 or (result.count - 1) * limit < total
  claim every pour in pours { result.suit(pour) }

  codes = glasses.serving_order(pours)
  count = max(2, codes.size.ceil_div(limit))

  // Going round the flights gives any spare places to the first ones.
  var places = List.filled_by(codes.size, i => i % count + 1)
  loop {
    drawing.shuffle(edit places)
    var by_glass = Map<Code, Int>()
    for i, code in codes { by_glass[code] = places[i] }
    flights = Flights { limit, count, by_glass }
    if pours.all(pour => flights.suit(pour)) { return flights }
  }
}
