import server/scenarios
import ../account { signed_in }
import ../main { play }
import ../scoring
import ../village { with_a_late_judge }

with scenarios

test "a late judge catches up in order, and the next flight waits for them" {
  play(() => {
    (prize, _, emna) = with_a_late_judge()
    (flights, first) = (prize.flights(), prize.card(emna.client))
    refusal = "Emna hasn't handed in flight 2. Wait for it, or excuse them."
    expect flights.map(flight => Int(flight.size)) == [3, 2, 2]
    expect first.marks.map(mark => mark.code) == flights[0]
    expect prize.serve(3) fails e and e.message == refusal

    prize.hand_in(emna, [9; 7])
    expect emna.client.send(Server.scoring.take_back(prize.id, first.flight)) fails _
    emna.client.send(Server.scoring.take_back(prize.id, prize.card(emna.client).flight))
    expect prize.card(emna.client).marks.map(mark => mark.code) == flights[1]
    expect prize.serve(3) fails e and e.message == refusal

    prize.hand_in(emna, [9; 7])
    expect prize.serve(2) fails e and e.message == "The next flight to serve is flight 3."
    for other in [copy emna.client, signed_in("admin")] {
      expect other.send(Server.tasting.serve(prize.id, 3)) fails e and e.kind is :forbidden
    }

    prize.serve(3)
    expect prize.card(emna.client).marks.map(mark => mark.code) == flights[2]
  })
}

test "a flight isn't served to a panel of one" {
  play(() => {
    (prize, bechir, emna) = with_a_late_judge()
    for judge in [bechir, emna] { prize.excuse(judge) }
    expect prize.serve(3) fails e and e.message == "A flight needs at least two judges."
  })
}
