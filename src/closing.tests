import calls { Edit, Seen }
import json { Json }
import tasks
import server/scenarios { anonymous, kill, start, stored_rows, wait }
import ../share/scale { Average }
import ./account { joined, signed_in }
import ./contests
import ./main { play }
import ./oils
import ./panel
import ./scoring
import ./village {
  after_flight_one, cards, closed_prize, details, entry, four_oils, open_prize, panel_of_three,
  Prize, ready_prize,
}

with scenarios

data SavedPlacing { place: Int, score: Average }
SavedPlacing is Json

// Nobody is sent the exact scores, so these come from the disk.
fn outcome(prize: Prize) -> List<Text> {
  saved = json.decode<List<SavedPlacing>>(stored_rows("rankings")[0].value)
  prize.ranking().standings.map(shown => {
    placing = saved.first_where(it => it.place == shown.place) else panic("each place is saved")
    "{shown.place} {shown.oil} {placing.score}"
  })
}

// With one vote each, Chams would win with 15.00.
test "closing ranks the oils by the weighted scores, and the ranking lasts through a restart" {
  play(() => {
    (prize, _, _) = closed_prize()
    kill()
    start([])
    expect outcome(prize) == ["1 Baraka 15.25", "2 Chams 13.50", "3 Amber 13.12"]
    expect prize.ranking_for(joined("late")).judges == 2
    expect prize.ranking_for(anonymous()) fails e and e.kind is :signed_out
  })
}

test "nobody sees a ranking before closing, even with every card in and the day long past" {
  play(() => {
    (prize, ali, bechir) = open_prize()
    wait(168h)
    for judge in [copy ali, bechir] { prize.hand_in(judge, [10, 10, 12, 14]) }
    for person in [copy prize.steward, ali.client] {
      expect prize.ranking_for(person) fails e
        and e.message == "There are no results until the steward closes the contest."
    }
  })
}

test "only the steward closes, and only with every card in, from at least two judges" {
  play(() => {
    (prize, ali, bechir) = ready_prize()
    expect prize.close() fails e and e.message == "The tasting hasn't opened yet."
    prize.open_tasting()
    prize.hand_in(ali, [10, 10, 12, 14])
    expect prize.close() fails e
      and e.message == "Bechir hasn't handed in their card. Wait for it, or excuse them."
    prize.excuse(bechir)
    expect prize.close() fails e and e.message == "A result needs at least two judges."

    prize.hand_in(prize.seat("Cyrine"), [10, 10, 12, 14])
    for other in [ali.client, signed_in("admin")] {
      expect other.send(Server.closing.close(prize.id)) fails e and e.kind is :forbidden
    }

    prize.close()
  })
}

test "closing needs every flight, and gives the same ranking and votes as one sitting" {
  play(() => {
    has_flights = each(true, false)
    (prize, judges) = if has_flights {
      after_flight_one()
    } else {
      four_oils(["Ali", "Bechir", "Dorra"])
    }

    if has_flights {
      expect prize.close() fails e and e.message == "There are still flights to serve."
      prize.serve(2)
      expect prize.close() fails e and e.message.contains("hasn't handed in their card")
    }

    expect prize.serve(each(2, 3)) fails e and e.message == "Every glass has been served."
    for i, judge in judges { prize.hand_in(judge, cards[i]) }
    prize.close()
    expect prize.scores() == panel_of_three and prize.votes_of(judges) == [3, 1, 2]
  })
}

test "an excused judge's scores aren't counted" {
  play(() => {
    (prize, ali, bechir) = open_prize()
    cyrine = prize.seat("Cyrine")
    for code in prize.codes() { cyrine.client.send(Server.scoring.score(prize.id, code, 0)) }
    prize.excuse(cyrine)
    for judge in [ali, bechir] { prize.hand_in(judge, [14, 14, 9, 14]) }
    prize.close()
    expect outcome(prize) == ["1 Amber 14.00", "1 Chams 14.00", "3 Baraka 9.00"]
  })
}

test "if a judge takes back their card as the steward closes, only one of those works" {
  play(() => {
    (prize, ali, bechir) = open_prize()
    for judge in [copy ali, bechir] { prize.hand_in(judge, [10, 10, 12, 14]) }
    simulate(only: [], () => {
      replies = tasks.map_index(2, i => if i == 0 {
        prize.steward.post_call(Server.closing.close(prize.id))
      } else {
        ali.client.post_call(Server.scoring.take_back(prize.id))
      })

      expect replies.map(reply => reply.status()).sorted() == [200, 400]
    })
  })
}

test "a contest closes once, even if the server crashes or its disk fails" {
  play(() => {
    (prize, ali, bechir) = open_prize()
    for judge in [ali, bechir] { prize.hand_in(judge, [10, 11, 12, 14]) }
    same_call = prize.steward.with_header("idempotency-key", "closing")
    _ = simulate(() => same_call.post_call(Server.closing.close(prize.id)))
    same_call.send(Server.closing.close(prize.id))
    expect outcome(prize) == ["1 Chams 14.00", "2 Baraka 12.00", "3 Amber 10.50"]
  })
}

test "nothing about a closed contest can change" {
  play(() => {
    (prize, ali, _) = closed_prize()
    (id, amber) = (copy prize.id, copy prize.listed_oils()[0])
    summary = prize.summary()
    refusal = "This contest has closed, so it can't change."
    for call in [
      Server.closing.close(id),
      Server.contests.cancel(Seen.of(summary)),
      Server.oils.set_repeat(id, amber.id, false),
      Server.oils.withdraw(id, Seen.of(amber)),
      Server.panel.seat(id, ali.id),
      Server.panel.excuse(id, ali.id),
    ] {
      expect prize.steward.send(call) fails e and e.message == refusal
    }

    renaming = Server.contests.correct(id, Edit.of(summary.details, details("Cup")))
    swapping = Server.oils.correct(id, amber.id, Edit.of(amber.entry, entry("Other")))
    expect prize.steward.send(renaming) fails e and e.message == refusal
    expect prize.steward.send(swapping) fails e and e.message == refusal
    expect prize.register("Late") fails e and e.message == refusal
    expect prize.open_tasting() fails e and e.message == refusal

    for call in [Server.scoring.score(id, amber.codes[0], 0), Server.scoring.take_back(id)] {
      expect ali.client.send(call) fails e
        and e.message == "This contest has closed, so your card can't change."
    }
  })
}
